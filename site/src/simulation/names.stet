// Made-up names for freelancers, clients and jobs.
import ../market/skill { Skill }

// The two lists' sizes have no common factor, so over a thousand names in a row are all different.
const given_names: List<Text> = [
  "Amara", "Bruno", "Chen", "Dalia", "Emeka", "Farah", "Goran", "Hana", "Idris", "Jun", "Kavya",
  "Lars", "Mina", "Nico", "Oona", "Pavel", "Quinn", "Rosa", "Sami", "Tomas", "Uma", "Vera", "Wen",
  "Ximena", "Yusuf", "Zofia", "Aiko", "Bilal", "Clara", "Diego", "Esi", "Finn", "Greta", "Hugo",
  "Ines", "Jonas", "Kofi",
]

const family_names: List<Text> = [
  "Okafor", "Lindqvist", "Tanaka", "Haddad", "Moreau", "Silva", "Novak", "Iyer", "Mensah", "Rossi",
  "Kim", "Duarte", "Petrov", "Aziz", "Walsh", "Ortega", "Nguyen", "Kaya", "Berg", "Diallo", "Costa",
  "Sato", "Malik", "Varga", "Reyes", "Bakker", "Osei", "Levin", "Park", "Ferrari", "Nair",
]

const places: List<Text> = [
  "Harbor", "Juniper", "Northgate", "Copper", "Larkspur", "Tidewater", "Foxglove", "Summit",
  "Old Mill", "Bluebird", "Kestrel",
]

const trades: List<Text> = [
  "Bakery", "Dental", "Cycles", "Books", "Robotics", "Brewing", "Travel", "Clinic", "Studios",
]

table tasks(skill: Skill) -> List<Text> {
  :design   => [
    "Logo refresh", "Pitch deck", "Menu layout", "App mockups", "Packaging", "Icon set",
    "Shop signs", "Book cover", "Brand guide",
  ]
  :code     => [
    "Checkout fix", "Booking form", "Shop plugin", "API hookup", "Site speedup", "Login bug",
    "Search page", "Backup script", "App update",
  ]
  :analysis => [
    "Sales report", "Survey results", "Data cleanup", "Stock forecast", "Churn model",
    "Price study", "Ad tracking", "Budget sheet", "Route map",
  ]
  :writing  => [
    "Launch email", "Case study", "Help articles", "Grant bid", "Home page copy",
    "Press release", "Newsletter", "Product blurbs", "Speech draft",
  ]
  :video    => [
    "Product demo", "Event recap", "Explainer clip", "Podcast edit", "Hiring reel",
    "Drone tour", "Subtitles", "Short ads", "Interview cut",
  ]
}

pub fn person(number: Int) -> Text { "{nth(given_names, number)} {nth(family_names, number)}" }

pub fn client(number: Int) -> Text { "{nth(places, number)} {nth(trades, number)}" }

pub fn job(skill: Skill, number: Int) -> Text { nth(tasks(skill), number) }

fn nth(words: [Text], number: Int) -> Text { words[number.floor_mod(words.size)] }

expect Set.of(List.filled_by(1000, number => person(number))).size == 1000
