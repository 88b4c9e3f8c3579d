// The page. Each screen is a view with an address, in one of the files that's imported here.
import calls { CallError }
import router
import site
import ../../src/account
import ./layout { Brand, Layout, Shop }
import ./account_screen
import ./catalog_screen
import ./counter_screen
import ./deliveries_screen
import ./folder_screen
import ./people_screen
import ./pickup_screen
import ./release_screen
import ./reset_screens
import ./series_screen
import ./slip_screen
import ./wanted_screen
import ./welcome { Welcome }

const config = site.Config {}

view Home() at "/" in Shop {
  live me = await Server.account.me()

  task forward {
    router.replace(if @me.is_clerk { "/counter" } else { "/folder" })
  }
}

// This takes a screen's place if there's no such address, or if a query that the screen awaits is
// refused.
view ErrorPage(error: CallError) at else in Layout {
  // If a session has just ended, the layout is already offering a sign-in.
  if error.kind is :signed_out and not Server.session_ended {
    <Welcome/>
  } else {
    <main class="flow narrow">
      <Brand/>
      <h1>{error.message}</h1>
      <a href="/">"Back to the shop"</a>
    </main>
  }
}
