// A series' cover, drawn from its title, its color and its emblem.
import icons { Icon }
import ../../share/comics { Emblem, Series }

// It fills the width that it's given. Screen readers skip it, so put the title in words beside it.
pub view Cover(series: Series, issue: Int? = none) {
  <div class="cover {series.ink.name}" aria-hidden="true">
    <div class="art">
      <div class="burst"></div>
      <Icon class="emblem" name={icon_of(series.emblem)}/>
      <span class="masthead" class.long={series.title.char_count() > 20}>{series.title}</span>
      if issue is some(number) {
        <span class="corner">"#{number}"</span>
      }
    </div>
  </div>
}

pub table icon_of(emblem: Emblem) -> icons.Drawing {
  :bolt   => icons.zap
  :rocket => icons.rocket
  :skull  => icons.skull
  :ghost  => icons.ghost
  :swords => icons.swords
  :cat    => icons.cat
  :ship   => icons.ship
  :flame  => icons.flame
  :heart  => icons.heart
  :eye    => icons.eye
  :leaf   => icons.leaf
  :robot  => icons.bot
}
