// The word lists that a text pattern can draw from.
//
// Don't add, remove or move a word: that would change the records of data sets that already exist.
// Add a new list instead.

// One word is picked from a list for each slot of a pattern. No word begins another, so a text can
// be cut back into its words in only one way. That's what lets a unique text field never repeat.
pub type Words { pub readonly all: List<Text>, pub readonly longest_size: Size }
  where all.size >= 1 and is_prefix_free(all)

fn Words.new(take all: List<Text>) -> Words {
  longest_size = all.map(word => word.size).max() else panic("a list has a word")
  Words { all, longest_size }
}

fn is_prefix_free(words: [Text]) -> Bool {
  every i in 0..words.size {
    every j in 0..words.size { i == j or not words[i].starts_with(words[j]) }
  }
}

pub proof fn only_its_first_word_begins_a_text(words: Words, first: Int, rest: [u8]) {
  require 0 <= first < words.all.size
  claim every i in 0..words.all.size {
    (words.all[first].bytes + rest).starts_with(words.all[i]) == (i == first)
  }
}

// The built-in lists are named by their position, so that a pattern doesn't copy them.
pub type Vocabulary = literal(Words) | listed(ListIndex) | listed_lower(ListIndex)
pub type ListIndex = Int where 0 <= it < list_count

pub fn Vocabulary.of_literal(text: Str) -> Vocabulary {
  claim result.words().all.size == 1

  :literal(Words([text]))
}

pub fn Vocabulary.named(name: Str) -> Vocabulary? {
  claim if result is some(found) { found.words().all.size == list_size(name.bytes) }

  :listed(try lists.find_where(list => list.name == name))
}

// How many words the list of this name has.
pub spec fn list_size(name: [u8]) -> Int {
  claim result >= 1

  index = lists.find_where(list => list.name.bytes == name) else return 1
  lists[index].written.all.size
}

pub fn Vocabulary.lowered(self) -> Vocabulary {
  claim result.words().all.size == @words().all.size

  match self {
    :literal(words) => :literal(words.lowered())
    :listed(index) | :listed_lower(index) => :listed_lower(index)
  }
}

pub fn Vocabulary.words(self) -> read Words {
  claim never panics

  match self {
    :literal(words) => words
    :listed(index) => lists[index].written
    :listed_lower(index) => lists[index].lower
  }
}

fn Words.lowered(self) -> Words { Words(@all.map(word => word.lower_ascii())) }

data WordList { name: Text, written: Words, lower: Words } where lower.all.size == written.all.size

fn WordList.new(name: Str, with_commas: Str) -> WordList {
  written = Words(with_commas.split(',').map(word => copy word.trim()))
  WordList { name, written, lower: written.lowered() }
}

const list_count = 12

const lists: [WordList; list_count] = [
  WordList("digit", "0,1,2,3,4,5,6,7,8,9"),
  WordList("hex", "0,1,2,3,4,5,6,7,8,9,a,b,c,d,e,f"),
  WordList("letter", "A,B,C,D,E,F,G,H,I,J,K,L,M,N,O,P,Q,R,S,T,U,V,W,X,Y,Z"),
  WordList("first_name", first_names),
  WordList("last_name", last_names),
  WordList("city", cities),
  WordList("country", countries),
  WordList("street", streets),
  WordList("company", companies),
  WordList("adjective", adjectives),
  WordList("product", products),
  WordList("color", colors),
]

const first_names = `
  Aaliyah, Aaron, Abigail, Adrian, Aisha, Akira, Alejandro, Alice, Amara, Amelia, Anders, Anika,
  Arjun, Astrid, Beatriz, Benjamin, Bianca, Bruno, Camila, Carlos, Charlotte, Chen, Chloe, Clara,
  Daniel, Darius, Deepa, Diego, Dmitri, Elena, Elijah, Emeka, Emily, Emma, Esther, Ethan, Farah,
  Fatima, Felix, Fiona, Freya, Gabriel, George, Grace, Hannah, Haruto, Hassan, Henry, Hugo, Ibrahim,
  Imani, Ingrid, Isaac, Isabel, Ivan, Jamal, James, Jasmine, Javier, Julia, Kaito, Karim, Katya,
  Keisha, Kenji, Kofi, Laura, Layla, Leon, Liam, Lucas, Lucia, Magnus, Malik, Marco, Maria, Mateo,
  Maya, Mei, Miguel, Nadia, Naomi, Nikhil, Noah, Nora, Olivia, Omar, Oscar, Pablo, Patrick, Priya,
  Quentin, Rafael, Ravi, Rosa, Ruth, Samuel, Sara, Sergei, Sofia, Tariq, Thomas, Tomoko, Uma,
  Valentina, Victor, Wei, William, Ximena, Yara, Yusuf, Zainab, Zoe
  `

const last_names = `
  Abbott, Adeyemi, Ahmed, Alvarez, Andersen, Baker, Banerjee, Becker, Bennett, Bianchi, Brooks,
  Campbell, Carter, Castillo, Chaudhry, Cohen, Collins, Costa, Cruz, Davies, Diallo, Dubois, Duncan,
  Edwards, Eriksson, Evans, Farouk, Fernandez, Fischer, Flores, Foster, Garcia, Gomez, Graham,
  Gupta, Haddad, Hansen, Harris, Hayashi, Hoffman, Huang, Hughes, Ibarra, Ivanov, Iyer, Jackson,
  Jensen, Johnson, Kaplan, Kelly, Khan, Kim, Kowalski, Kumar, Lambert, Larsen, Lee, Lindgren, Lopez,
  Martin, Mensah, Meyer, Mitchell, Moreau, Morgan, Murphy, Nakamura, Nguyen, Nielsen, Novak, Okafor,
  Olsen, Ortiz, Osei, Park, Patel, Pereira, Petrov, Popescu, Quinn, Rahman, Ramirez, Reyes, Roberts,
  Rossi, Russo, Santos, Sato, Schmidt, Sharma, Silva, Singh, Smith, Sullivan, Suzuki, Tanaka,
  Taylor, Torres, Tran, Turner, Usman, Vargas, Visser, Walker, Wang, Watson, Weber, Williams,
  Wilson, Yamamoto, Yilmaz, Young, Zhang
  `

const cities = `
  Accra, Amsterdam, Athens, Auckland, Austin, Bangkok, Barcelona, Bengaluru, Berlin, Bogotá, Boston,
  Buenos Aires, Cairo, Cape Town, Chicago, Copenhagen, Denver, Dublin, Edinburgh, Hanoi, Helsinki,
  Istanbul, Jakarta, Kraków, Kyoto, Lagos, Lima, Lisbon, London, Lyon, Madrid, Manila, Melbourne,
  Mexico City, Milan, Montréal, Mumbai, Nairobi, Osaka, Oslo, Prague, Santiago, São Paulo, Seattle,
  Seoul, Singapore, Stockholm, Toronto, Vienna, Zürich
  `

const countries = `
  Argentina, Australia, Austria, Belgium, Brazil, Canada, Chile, China, Colombia, Denmark, Egypt,
  Finland, France, Germany, Ghana, Greece, India, Indonesia, Ireland, Italy, Japan, Kenya, Mexico,
  Morocco, Netherlands, New Zealand, Nigeria, Norway, Peru, Poland, Portugal, South Africa,
  South Korea, Spain, Sweden, Switzerland, Thailand, United Kingdom, United States, Vietnam
  `

const streets = `
  Acacia Avenue, Bay Street, Birch Lane, Bridge Street, Canal Road, Castle Hill, Cedar Court,
  Chapel Lane, Cherry Orchard, Church Street, Elm Street, Forest Drive, Garden Row, Harbor Way,
  High Street, Hillcrest Road, Juniper Close, Lake View, Linden Place, Main Street, Maple Avenue,
  Market Square, Meadow Lane, Mill Road, Oak Street, Park Avenue, River Walk, Station Road,
  Sunset Boulevard, Willow Way
  `

const companies = `
  Alder Works, Anchor Freight, Basalt Systems, Bluefin Foods, Brightwell Health, Cinder Studio,
  Copperline Energy, Driftwood Travel, Eastgate Supply, Fernhill Farms, Foxglove Media,
  Granite Peak Tools, Harborlight Finance, Ironbark Builders, Juniper Labs, Kestrel Logistics,
  Lantern Books, Marigold Textiles, Northbank Legal, Oakhurst Partners, Pebble & Pine,
  Quarry Lane Coffee, Redwing Motors, Saltmarsh Marine, Tidewater Analytics, Umber Design,
  Vantage Optics, Westbrook Dental, Yarrow Botanics, Zephyr Cycles
  `

const adjectives = `
  Adjustable, Classic, Compact, Cozy, Deluxe, Durable, Elegant, Essential, Everyday, Foldable,
  Handmade, Heavy-Duty, Lightweight, Minimal, Modern, Portable, Premium, Recycled, Refined, Rugged,
  Rustic, Sleek, Slim, Smart, Soft, Sturdy, Travel, Vintage, Waterproof, Woven
  `

const products = `
  Apron, Backpack, Basket, Bench, Blanket, Bookshelf, Bottle, Bowl, Candle, Chair, Clock, Cushion,
  Desk, Doormat, Hammock, Headphones, Jacket, Kettle, Keyboard, Lamp, Mirror, Mug, Notebook,
  Planter, Rug, Scarf, Skillet, Speaker, Stool, Suitcase, Teapot, Tent, Towel, Tray, Umbrella, Vase,
  Wallet, Watch
  `

const colors = `
  Amber, Beige, Black, Blue, Charcoal, Coral, Cream, Gold, Gray, Green, Indigo, Ivory, Navy, Olive,
  Orange, Pink, Purple, Red, Silver, Teal, White, Yellow
  `
