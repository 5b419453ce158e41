// The eighty people of the town, and what never changes about them.
import json { Json }
import ./soles { Pace }

// How many days ahead someone looks when they compare cobblers, and how many dollars they would
// give to be spared one day of waiting in wet shoes.
pub table Temper | label: Str  | horizon: Size | wet_day_cost: Size {
  impatient      | "Impatient" | 182           | 4
  steady         | "Steady"    | 365           | 2
  patient        | "Patient"   | 547           | 1
}

// The shop sorts its customers by how far they walk.
pub table Gait | label: Str | range: Str       | typical: Pace {
  light        | "Light"    | "under 6,000"    | 4_000
  middling     | "Middling" | "6,000 to 9,999" | 8_000
  heavy        | "Heavy"    | "10,000 or more" | 14_000
}

pub fn Person.gait(self) -> Gait {
  if @pace < 6_000 { :light } else if @pace < 10_000 { :middling } else { :heavy }
}

pub table Person | full_name: Str  | trade: Str       | pace: Pace | temper: Temper {
  mabel          | "Mabel Trott"   | "mail carrier"   | 24_000     | :steady
  angus          | "Angus Fell"    | "shepherd"       | 21_000     | :patient
  pip            | "Pip Harker"    | "errand runner"  | 19_500     | :impatient
  rosa           | "Rosa Quill"    | "paper carrier"  | 18_000     | :impatient
  tobias         | "Tobias Wick"   | "lamplighter"    | 17_000     | :steady
  nell           | "Nell Barker"   | "dog walker"     | 16_500     | :steady
  omar           | "Omar Reyes"    | "constable"      | 16_000     | :steady
  silas          | "Silas Crane"   | "peddler"        | 15_000     | :impatient
  greta          | "Greta Holm"    | "milk carrier"   | 14_500     | :steady
  jonah          | "Jonah Birch"   | "forester"       | 14_000     | :patient
  wanda          | "Wanda Pike"    | "night watch"    | 13_500     | :steady
  felix          | "Felix Marsh"   | "waiter"         | 13_000     | :impatient
  imani          | "Imani Cole"    | "nurse"          | 12_500     | :impatient
  hugh           | "Hugh Furrow"   | "farmer"         | 12_000     | :patient
  dot            | "Dot Brush"     | "street sweeper" | 12_000     | :steady
  lars           | "Lars Link"     | "surveyor"       | 11_500     | :steady
  bess           | "Bess Cotton"   | "midwife"        | 11_000     | :impatient
  caleb          | "Caleb Stout"   | "porter"         | 11_000     | :steady
  yuki           | "Yuki Mori"     | "gardener"       | 10_500     | :patient
  ned            | "Ned Ash"       | "chimney sweep"  | 10_500     | :impatient
  fern           | "Fern Covey"    | "gamekeeper"     | 10_000     | :patient
  bruno          | "Bruno Bell"    | "town crier"     | 10_000     | :steady
  lola           | "Lola Vega"     | "dance teacher"  | 9_800      | :impatient
  amos           | "Amos Dray"     | "carter"         | 9_600      | :steady
  hattie         | "Hattie Russet" | "orchard keeper" | 9_400      | :patient
  kofi           | "Kofi Mensah"   | "doctor"         | 9_200      | :impatient
  tess           | "Tess Bridle"   | "stable hand"    | 9_000      | :steady
  ivan           | "Ivan Petrov"   | "bricklayer"     | 9_000      | :steady
  molly          | "Molly Tapp"    | "innkeeper"      | 8_800      | :impatient
  eli            | "Eli Weir"      | "lock keeper"    | 8_600      | :patient
  priya          | "Priya Nair"    | "vet"            | 8_500      | :steady
  walt           | "Walt Reed"     | "thatcher"       | 8_400      | :steady
  june           | "June Comb"     | "beekeeper"      | 8_200      | :patient
  marco          | "Marco Bassi"   | "cook"           | 8_100      | :impatient
  ada            | "Ada Slate"     | "teacher"        | 8_000      | :steady
  gus            | "Gus Millard"   | "miller"         | 8_000      | :steady
  opal           | "Opal Finch"    | "florist"        | 7_800      | :steady
  rafi           | "Rafi Haddad"   | "grocer"         | 7_700      | :impatient
  cora           | "Cora Lye"      | "launderer"      | 7_600      | :steady
  dirk           | "Dirk Mallet"   | "carpenter"      | 7_500      | :patient
  sadie          | "Sadie Rail"    | "station master" | 7_400      | :impatient
  ben            | "Ben Crust"     | "baker"          | 7_300      | :steady
  zora           | "Zora Sage"     | "herbalist"      | 7_200      | :patient
  hank           | "Hank Cleaver"  | "butcher"        | 7_100      | :steady
  lucy           | "Lucy Page"     | "reporter"       | 7_000      | :impatient
  otto           | "Otto Bark"     | "tanner"         | 7_000      | :patient
  mina           | "Mina Park"     | "plumber"        | 6_900      | :steady
  saul           | "Saul Herring"  | "fishmonger"     | 6_800      | :steady
  edith          | "Edith Grace"   | "vicar"          | 6_700      | :patient
  rufus          | "Rufus Malt"    | "brewer"         | 6_600      | :steady
  thea           | "Thea Steel"    | "blacksmith"     | 6_500      | :steady
  percy          | "Percy Gavel"   | "auctioneer"     | 6_400      | :impatient
  ines           | "Ines Duarte"   | "glazier"        | 6_300      | :steady
  cyril          | "Cyril Yew"     | "sexton"         | 6_200      | :patient
  vera           | "Vera Stave"    | "cooper"         | 6_100      | :steady
  leo            | "Leo Sharp"     | "barber"         | 6_000      | :impatient
  nadia          | "Nadia Aziz"    | "pharmacist"     | 5_900      | :steady
  abe            | "Abe Flint"     | "stonemason"     | 5_800      | :patient
  polly          | "Polly Sweet"   | "confectioner"   | 5_600      | :steady
  horace         | "Horace Chain"  | "mayor"          | 5_500      | :impatient
  wren           | "Wren Ochre"    | "painter"        | 5_400      | :patient
  jin            | "Jin Zhao"      | "photographer"   | 5_200      | :steady
  clara          | "Clara Kiln"    | "potter"         | 5_000      | :patient
  miles          | "Miles Platen"  | "printer"        | 4_900      | :steady
  ruth           | "Ruth Ferris"   | "ferry pilot"    | 4_800      | :steady
  emil           | "Emil Roth"     | "piano tuner"    | 4_600      | :patient
  flora          | "Flora Brim"    | "hatter"         | 4_500      | :steady
  desmond        | "Desmond Clay"  | "lawyer"         | 4_400      | :steady
  sunita         | "Sunita Rao"    | "banker"         | 4_200      | :steady
  alf            | "Alf Perch"     | "angler"         | 4_000      | :patient
  hilda          | "Hilda Loom"    | "weaver"         | 3_900      | :patient
  victor         | "Victor Pipe"   | "organist"       | 3_800      | :steady
  queenie        | "Queenie Dash"  | "telegraphist"   | 3_600      | :steady
  tariq          | "Tariq Said"    | "tailor"         | 3_500      | :patient
  olive          | "Olive Tally"   | "bookkeeper"     | 3_300      | :steady
  ulric          | "Ulric Starr"   | "astronomer"     | 3_100      | :patient
  gwen           | "Gwen Verse"    | "poet"           | 2_900      | :patient
  isaac          | "Isaac Spring"  | "watchmaker"     | 2_700      | :patient
  kit            | "Kit Vellum"    | "bookbinder"     | 2_400      | :patient
  agnes          | "Agnes Hush"    | "librarian"      | 2_000      | :patient
}

pub Person is Json
