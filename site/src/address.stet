// The page's address, which always names the puzzle, so that links, bookmarks and Back all work.
import router
import url
import ./catalog { Entry }
import ./game

// Whether the puzzle is open because a link named none.
pub var is_from_bad_link = false

task follow_address {
  restart on router.url

  wanted = entry() else {
    if name_given() is not none { @is_from_bad_link = true }
    return router.replace("?puzzle={game.entry.name()}")
  }

  if wanted != game.entry {
    game.open(wanted)
    @is_from_bad_link = false
  }
}

// The puzzle that the address names.
pub fn entry() -> Entry? { catalog.named(try name_given()) }

// What follows `puzzle=`, in small letters. `router.query` would miss it after `PUZZLE=`.
fn name_given() -> Text? {
  query = try router.url.cut('#').0.cut('?').1
  param = try url.parse_query(query).first_where(param => param.name.lower_ascii() == "puzzle")
  param.value.lower_ascii()
}
