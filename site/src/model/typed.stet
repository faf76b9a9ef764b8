// A z-index that's been typed, read as a browser would read it.
import ./style { ZIndex, max_z_index }

// `capped` is what a number counts as when it's past one end of the range.
pub type Typed = auto | exact(ZIndex) | capped(ZIndex)

pub fn Typed.z_index(self) -> ZIndex? {
  match self {
    :auto => none
    :exact(number) | :capped(number) => number
  }
}

// It's none unless the text is a whole number, `auto` or blank.
pub fn read(text: Str) -> Typed? {
  spec meant = text.trim().lower_ascii()
  claim match parsed_int(meant) {
    some(number) if number > 2_147_483_647 => result == some(:capped(2_147_483_647))
    some(number) if number < -2_147_483_648 => result == some(:capped(-2_147_483_648))
    some(number) => result is some(:exact(z_index)) and z_index == number
    none => if meant == "" or meant == "auto" { result == some(:auto) } else { result is none }
  }

  claim never panics

  word = text.trim().lower_ascii()
  if word == "" or word == "auto" { return :auto }

  capped = Typed.capped(if word.starts_with("-") { -max_z_index - 1 } else { max_z_index })
  number = word.parse_int() catch problem {
    return if problem == :too_large { capped } else { none }
  }

  if ZIndex.of(number) is some(z_index) { :exact(z_index) } else { capped }
}

test read {
  " Auto "                    => some(:auto)
  ""                          => some(:auto)
  "+7"                        => some(:exact(7))
  "-000000000000000000000007" => some(:exact(-7))
  "2147483647"                => some(:exact(2_147_483_647))
  "2147483648"                => some(:capped(2_147_483_647))
  "-2147483648"               => some(:exact(-2_147_483_648))
  "-2147483649"               => some(:capped(-2_147_483_648))
  "+99999999999999999999"     => some(:capped(2_147_483_647))
  "-99999999999999999999"     => some(:capped(-2_147_483_648))
  "99999999999999999999.5"    => none
  "1e99"                      => none
  "-"                         => none
}
