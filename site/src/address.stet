// The page's address names the picnic that's open, so that it can be sent to a friend.
import router
import ./rules/picnics { Picnic }
import ./rules/venue { Venue }

pub fn picnic() -> Picnic? { picnics.numbered(try router.query("picnic")) }

pub fn is_mistaken() -> Bool { router.query("picnic") is not none and picnic() is none }

// This adds no step for Back, and leaves the page scrolled as it was.
pub fn show(open: Venue) {
  match open {
    :picnic(number) => if not router.url.ends_with("?picnic={number}") {
      router.replace("/?picnic={number}")
    }
    :sampler(_) => if router.query("picnic") is not none { router.replace("/") }
  }
}
