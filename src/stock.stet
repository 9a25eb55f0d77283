// The built-in words and sayings, which are kept in stock/.

pub type Trade = baker | barber | cafe | fishmonger | florist | groomer

const files = embed "../stock/"

fn read_file(name: Str) -> Text {
  file = files.first_where(file => file.0 == "{name}.txt") else panic("the stock lacks {name}")
  file.1.utf8() else panic("the stock's {name} isn't UTF-8")
}

pub fn Trade.words(self) -> Text { read_file(@name) }

pub fn sayings() -> Text { read_file("sayings") }
