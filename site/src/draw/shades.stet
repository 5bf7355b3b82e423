// The colors of a coat. They're chosen by eye, since mixing in black turns yellow to olive.
import ../marks/stroke { Crayon }

pub data Shades { plain: Literal, light: Literal, dark: Literal, far: Literal }

pub fn shades_of(crayon: Crayon) -> Shades {
  (light, dark, far) = mixes(crayon)
  Shades { plain: crayon.color, light, dark, far }
}

// Where the sun catches it, in shadow, and on a far leg.
table mixes(crayon: Crayon) -> (Literal, Literal, Literal) {
  :red    => ("#f46555", "#d33528", "#b02b24")
  :orange => ("#ffa955", "#e87c1e", "#c56518")
  :yellow => ("#ffe673", "#e9bd1f", "#c99e1a")
  :green  => ("#5fd27f", "#2caa52", "#248c47")
  :teal   => ("#6ae3de", "#27bab8", "#21999b")
  :blue   => ("#4a7ff0", "#1f53cb", "#1c46a8")
  :purple => ("#a757ef", "#7e29cc", "#6923a8")
  :pink   => ("#ff9bd0", "#e766aa", "#c2548f")
  :white  => ("#f6f4fa", "#dedbe6", "#bdb9c9")
  :black  => ("#38313e", "#110e14", "#0d0a0f")
}
