// What a visitor sees in place of any screen.
import ../../share/comics { Series }
import ./cover { Cover }
import ./sign_in { SignInForm }

pub view Welcome() {
  <main class="welcome">
    <div class="stack">
      <div class="fan">
        <div>
          <Cover
            series={Series { title: "Follow a series", ink: :blue, emblem: :rocket }}
            issue={1}
          />
        </div>
        <div><Cover series={Series { title: "We set it aside" }} issue={2}/></div>
        <div>
          <Cover
            series={Series { title: "Come and get it", ink: :yellow, emblem: :heart }}
            issue={3}
          />
        </div>
      </div>
      <h1><span class="logo">"Pull List"</span></h1>
      <p>
        "Never miss an issue. Each new one goes into your folder at the shop, and if it sells out, you're in line for the reprint."
      </p>
    </div>
    <SignInForm/>
  </main>
}
