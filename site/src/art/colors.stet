// The paints. A hue's two varieties differ in lightness too, which helps with color blindness.
import ../rules/specimen { Hue, Variety }

pub table coat_color(hue: Hue, variety: Variety) -> Literal {
  :red    | :first  => "#ea6a45"
  :red    | :second => "#bd2f45"
  :yellow | :first  => "#f3d34f"
  :yellow | :second => "#e99a2b"
  :green  | :first  => "#a3c254"
  :green  | :second => "#3f9e70"
  :blue   | :first  => "#3aa5bd"
  :blue   | :second => "#3a62b8"
  :purple | :first  => "#cb74b4"
  :purple | :second => "#7b53b0"
  :earth  | :first  => "#dcc09a"
  :earth  | :second => "#b57c52"
}

// Both varieties of a hue have the same markings, so a cousin in color differs in just one way.
pub table markings_color(hue: Hue) -> Literal {
  :red or :blue or :purple => "#fff1d0"
  :yellow or :earth        => "#4a2a1c"
  :green                   => "#173a2c"
}
