// Anywhere that a week can be played.
import ./picnics { Picnic, hamper_for }
import ./samplers { Sampler }
import ./week { Week }

pub type Venue = sampler(Sampler) | picnic(Picnic)

pub fn Venue.monday(self) -> Week {
  match self {
    :sampler(sampler) => sampler.monday()
    :picnic(picnic) => hamper_for(picnic).monday()
  }
}

pub fn Venue.motto(self) -> Text {
  match self {
    :sampler(sampler) => sampler.motto
    :picnic(picnic) => hamper_for(picnic).motto
  }
}

pub fn all() -> List<Venue> {
  Sampler.all.map(sampler => Venue.sampler(sampler)) + picnics.all().map(it => Venue.picnic(it))
}
