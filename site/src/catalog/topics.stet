// The subjects of the made-up shows, and the words that their titles are put together from.

pub table Topic | label: Str {
  history       | "History"
  science       | "Science"
  mystery       | "True mystery"
  fiction       | "Fiction"
  food          | "Food"
  nature        | "Nature"
  arts          | "Arts"
  living        | "Everyday life"
}

// A star stands for the subject.
table patterns(topic: Topic) -> Str {
  :history             => "The Rise of *|Who Paid for *?|The Last Days of *|A Riot over *|Forgetting *|The Woman Behind *|Letters About *|Before *"
  :science             => "The Trouble with *|Measuring *|Wrong About *|A Short Tour of *|The Math of *|Do We Need *?|Listening to *|Inside *"
  :mystery or :fiction => "*|Back to *|Beneath *|The Truth About *|No Sign of *|Beyond *|A Word About *|After *"
  :food                => "In Defense of *|Rescuing *|Grandmother's *|The Price of *|Midnight *|A Quarrel over *|Ten Ways with *|Perfect *"
  :nature              => "Waiting for *|A Morning with *|Counting *|The Return of *|Winter for *|Following *|In Praise of *|Lost Among *"
  :arts                => "Ode to *|The Secret of *|Learning to Love *|Against *|Notes on *|Stealing *|The First of *|Remembering *"
  :living              => "Rethinking *|The Cost of *|Surviving *|Who Invented *?|Fixing *|The Joy of *|Giving Up *|An Hour on *"
}

table subjects(topic: Topic) -> Str {
  :history => "the Salt Road|the Penny Post|the Canal Boom|the Ice Trade|the Window Tax|the Silk Guild|the Night Ferry|the Great Census|the Tin Mines|the Frost Fair|the Telegraph|the Spice Fleet|the Toll Bridge"
  :science => "Dark Matter|Sleep|Tides|Prime Numbers|Lightning|Slime Molds|Friction|Comets|Memory|Glass|Magnets|Clouds|Rust"
  :mystery => "the Ledger|the Second Key|the Boathouse|the Alibi|Room Nine|the Last Bus|the Blue Van|the Witness|the Tape|the Quarry|the Will|the Postcard|the Fire"
  :fiction => "the Signal|the Lower Deck|the Orchard|the Stranger|the Long Dark|the Bell|the Far Shore|the Archivist|the Thaw|the Locked Wing|the Lantern|the Storm|the Map"
  :food    => "Sourdough|Dumplings|Marmalade|Lentils|Pickles|Custard|Noodles|Anchovies|Flatbread|Broth|Plums|Porridge|Leeks"
  :nature  => "Curlews|Eels|Old Oaks|Moths|Otters|Lichens|Swifts|Seals|Toads|Wild Bees|Herons|Ferns|Hares"
  :arts    => "the Key Change|the Sonnet|the Color Blue|the Fade-Out|the Footnote|the Cello|the Long Take|the B-Side|the Self-Portrait|the Lullaby|the Serif|the Chorus|the Prologue"
  :living  => "the Commute|Rent|Small Talk|the Weekend|Pocket Money|Laundry|the Inbox|Moving House|Bedtime|the Queue|Pensions|Neighbors|Lunch"
}

// Eight patterns and thirteen subjects have no common factor, so stepping through both at once
// gives 104 titles before one comes round again.
pub const titles_in_a_topic = 104

pub fn Topic.titles(self) -> List<Text> {
  (forms, nouns) = (patterns(self).split('|').list(), subjects(self).split('|').list())
  List.filled_by(titles_in_a_topic, n => {
    title = forms[n % forms.size].replace("*", nouns[n % nouns.size])
    "{title[..1].upper_ascii()}{title[1..]}"
  })
}
