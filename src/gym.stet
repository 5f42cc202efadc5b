// What the gym owns, as its file describes it.
import json { Json }
import ./weights { Weight }

pub const max_plate_kinds = 16
pub const max_stations = 64

// The name of a station or a lifter.
pub type Name = Text where is_name(it), "must be 1 to 32 bytes of letters, digits, - and _"

fn is_name(text: Str) -> Bool {
  1 <= text.size <= 32 and text.chars.all(c => is_name_char(c))
}

// A name can be in any script, but mustn't hold anything that could split or disguise a reply.
fn is_name_char(c: Char) -> Bool {
  if Int(c) < 128 { return c is 'a'..='z' | 'A'..='Z' | '0'..='9' | '-' | '_' }
  not (c.is_space() or c.is_unsafe_to_print() or c == '\u{FFFD}')
}

// `count` is of single plates, and not of pairs.
pub data Plates { weight: Weight, count: u16 }

// `bar` is the weight of the empty bar, with its collars.
pub data Station { name: Name, bar: Weight }

pub data Gym is Json { plates: Stock, stations: Stations }

pub type Stock = List<Plates>
  where it.size <= max_plate_kinds and has_unique_weights(it),
    "must list at most 16 weights, each once"

pub type Stations = List<Station>
  where it.size <= max_stations and has_unique_names(it), "must list at most 64 stations, each once"

fn has_unique_weights(stock: [Plates]) -> Bool {
  stock.all(plates => stock.count(other => other.weight == plates.weight) == 1)
}

fn has_unique_names(stations: [Station]) -> Bool {
  stations.all(station => stations.count(other => other.name == station.name) == 1)
}
