// The names and mottos that picnics are given. The cloth's alphabet has nothing but A to Z.

// These go with the even hair styles, which are the long ones.
pub const long_haired = """
  Agnes Aisha Alice Amara Anya Asha Avis Beryl Bess Betty Bina Carys Cleo Daisy Delia Dilys Dora
  Edith Effie Elsie Enid Esme Etta Faye Freda Gita Greta Gwen Hana Hazel Hilda Ida Imani Ines Iris
  Ivy Jean Joan Kiko Lena Lila Lucy Mabel Maud Mina Nadia Nell Nora Opal Pearl Polly Priya Rita
  Rosa Sadie Suki Thea Tilly Vera Yara
  """

pub const short_haired = """
  Abel Alec Alfie Amos Angus Arlo Arun Boris Bruno Cecil Chen Colin Cyril Davy Denis Eddie Eli Emil
  Eric Ernie Felix Frank Giles Hal Hari Hiro Hugh Idris Isaac Jack Jonah Jude Kofi Leo Lewis Luca
  Max Miles Milo Neil Noel Omar Oscar Otto Percy Rafi Ralph Ravi Rex Rufus Sami Silas Tariq Ted
  Theo Toby Tom Wes Yusuf Zeke
  """

// They're used in turn, so neighbors never share one.
pub fn motto_of(number: Int) -> Text { mottos[(number - 1) % mottos.size] }

const mottos: List<Text> = [
  "Kindly leave only a flattened patch",
  "Good children never trouble the ants",
  "Please fold the blanket after you",
  "One ought not to outstay lunch",
  "A polite guest casts no shadow",
  "The grass will soon spring back",
  "Do not wave with sticky fingers",
  "It is kinder not to call",
  "Nice children blow away quite quietly",
  "There is more room than before",
  "Always thank the wasps for coming",
  "We shall not need the bus",
  "Never point at an empty place",
  "The basket is lighter going home",
  "Do stay until you have gone",
  "Fresh air agrees with absent friends",
  "Leave the gate as you vanish",
  "Nobody likes a child who lingers",
  "Such a lovely day for leaving",
  "Wipe your feet before fading away",
  "It is vulgar to be missed",
  "Save your crusts for the crows",
  "Mother will not wait up tonight",
  "Sit nicely while you still can",
  "The meadow thanks you for coming",
  "Loose threads belong in the basket",
  "Say goodbye with your mouth closed",
  "A little absence never hurt anyone",
  "Kindly take your shadow with you",
  "The quiet ones are asked again",
  "Please do not feed the silence",
  "Good manners outlast those having them",
  "Let the daisies have a turn",
  "We hope you enjoyed being here",
  "Last one gone shakes the rug",
  "Do not keep the evening waiting",
  "Small helpings make for short goodbyes",
  "Remember to return your own spoon",
  "How well you all have kept",
  "No need to write and explain",
]
