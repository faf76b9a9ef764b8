// fixes.tests holds the raise up against a slow model too, on generated pages.
import ./fixes { to_lift }
import ./notation { literal }

// The raise that's offered to put the menu over the banner.
fn raise_on(page: Str) -> Change? {
  to_lift(literal("0.body {page}"), :menu, :banner)
    .map(fix => fix.change)
    .first_where(change => change is :raise(..))
}

test "a raise bids one more than the winner, which counts as 0 if it's static or auto" {
  header = "1.header.opacity.z-5 2.menu.absolute.z9999"
  expect raise_on("{header} 1.banner.relative.z7") == :raise(:header, 8)
  expect raise_on("{header} 1.banner.opacity.z50") == :raise(:header, 1)
  expect raise_on("{header} 1.banner.fixed") == :raise(:header, 1)
  expect raise_on("{header} 1.main.sticky.z3 2.banner.absolute.z70") == :raise(:header, 4)
  expect raise_on("1.menu.z-1 1.banner.z50") == :raise(:menu, 1)
}

test "a raise is left out where position: relative alone would do, if only by a tie" {
  expect raise_on("1.menu 1.banner") is none
  expect raise_on("1.banner.relative.z4 1.header.opacity.z4 2.menu") is none
  expect raise_on("1.header.opacity.z4 2.menu 1.banner.relative.z4") == :raise(:header, 5)
}

test "only the loser is raised, and only if it's static" {
  expect raise_on("1.header.relative 2.menu 1.banner.relative.z1") is none
  expect raise_on("1.header.opacity 2.nav.opacity 3.menu 1.banner.relative.z1")
    == :raise(:header, 2)
  expect raise_on("1.header 2.menu 1.banner.relative.z1") == :raise(:menu, 2)
  expect raise_on("1.menu.relative.z1 1.banner") is none
}

test "no raise puts an element over what it holds" {
  expect raise_on("1.menu 2.banner.relative.z1") is none
  expect raise_on("1.menu.opacity 2.banner") is none
}

test "a raise goes up to the largest z-index, and isn't offered against it" {
  expect raise_on("1.menu 1.banner.relative.z2147483646") == :raise(:menu, 2_147_483_647)
  expect raise_on("1.menu 1.banner.relative.z2147483647") is none
  expect raise_on("1.banner.relative.z2147483647 1.menu") is none
}
