import icons { Icon }
import ../rules/habits { Symbol }

table drawing(symbol: Symbol) -> icons.Drawing {
  :star     => icons.star
  :stretch  => icons.person_standing
  :swim     => icons.waves_ladder
  :phone    => icons.phone
  :book     => icons.book_open
  :walk     => icons.footprints
  :weights  => icons.dumbbell
  :bicycle  => icons.bike
  :water    => icons.glass_water
  :food     => icons.apple
  :sleep    => icons.moon
  :music    => icons.music
  :pen      => icons.pen_line
  :language => icons.languages
  :plant    => icons.sprout
  :medicine => icons.pill
}

// A habit's symbol on a tile. It takes its color from a `tint-` class on an element around it.
pub view Emblem(symbol: Symbol) {
  <span class="emblem"><Icon name={drawing(symbol)}/></span>
}
