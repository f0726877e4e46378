// Reads the designer's brief, a JSON file, and checks all of it before anything is drawn.
import colors { Color }
import json { Json }
import unicode
import ./chart { AdSize, Chart, KeyValue, Series }
import ./font { Measured }
import ./geometry { Rect }
import ./numbers { Places, Prefix, Suffix, Unit }
import ./palette { Visible }
import ./ranking { Best }

pub data Brief { chart: Chart, sizes: List<AdSize> }
pub data Mistake { message: Text }

// No size may take this name.
pub const sheet_name = "contact-sheet"

type OneLine = Text where is_one_line(it), "can't have line breaks or control characters"
type Wording = OneLine where is_visible(it), "can't be blank"
type FileName = Text where is_file_name(it), "must be 1 to 200 letters, digits, - or _"
type Value = Decimal(4) where -100_000_000_000_000 <= it <= 100_000_000_000_000
type Opaque = Color where it.alpha() == 255, "can't be transparent"
type Length = Int where 1 <= it <= 1_000_000
type Offset = Int where 0 <= it <= 1_000_000

data BriefEntry is Json {
  headline: Wording,
  short_headline: Wording?,
  source: Wording,
  notes: List<Wording> = [],
  kind: KindEntry = :lines,
  best: Best?,
  prefix: OneLine = "",
  suffix: OneLine = "",
  decimals: Places?,
  categories: List<Wording>,
  series: List<SeriesEntry>,
  comparison: [KeyEntry; 2],
  min_text: Length = 10,
  sizes: List<SizeEntry>,
}

type KindEntry = lines | bars | ranking
data SeriesEntry { name: Wording, color: Opaque?, values: List<Value> }
data KeyEntry { series: Wording, category: Wording }
data AreaEntry { x: Offset, y: Offset, width: Length, height: Length }

data SizeEntry {
  name: FileName,
  width: Length,
  height: Length,
  min_text: Length?,
  reserved: List<AreaEntry> = [],
}

fn is_one_line(text: Str) -> Bool { not text.chars.any(c => c.is_unsafe_to_print()) }

fn is_visible(text: Str) -> Bool {
  text.chars.any(c => c != ' ' and unicode.is_printable(c) and not unicode.is_default_ignorable(c))
}

fn is_file_name(text: Str) -> Bool {
  1 <= text.size <= 200 and text.bytes.all(b => b.is_letter() or b.is_digit() or b is '-' | '_')
}

// SVG draws a run of spaces as one, so that's how it has to be measured and compared.
fn tidy(text: Str) -> Text { text.words().list().join(" ") }

// It's the same for all of Unicode's spellings of a text. It's never shown, since it replaces some
// characters of names.
fn match_key(text: Str) -> Text { unicode.nfc(tidy(text)) }

fn runs_into_number(field: Str, text: Str) -> Mistake {
  Mistake { message: "{field}: \"{text}\" would be read as part of the number" }
}

// A prefix or a suffix keeps one space on its number's side, if it has any there.
fn read_unit(prefix: Str, suffix: Str) -> Unit {
  var before = tidy(prefix), after = tidy(suffix)
  if prefix.trim_start().ends_with(" ") { before.add(" ") }
  if suffix.trim_end().starts_with(" ") { after.insert(0, " ") }

  Unit {
    prefix: Prefix.of(before) else fail runs_into_number("prefix", prefix),
    suffix: Suffix.of(after) else fail runs_into_number("suffix", suffix),
  }
}

fn refuse_repeats(list_name: Str, names: [Text]) {
  var seen = Set<Text>()
  for name in names {
    key = match_key(name)
    if seen.has(key) {
      fail Mistake { message: "{list_name}: \"{name}\" is there twice" }
    }

    seen.add(key)
  }
}

fn read_series(entry: SeriesEntry, index: Int, category_count: Int) -> Series {
  if entry.values.size != category_count {
    wanted = category_count.with_noun("value", "values")
    fail Mistake { message: "series: \"{entry.name}\" needs {wanted}, one for each category" }
  }

  color = Visible.of(entry.color else palette.series_color(index)) else fail Mistake {
    message: "series: the color of \"{entry.name}\" is too pale to see on white",
  }

  Series {
    name: tidy(entry.name),
    color,
    values: entry.values.map(value => numbers.Amount(value.units)),
  }
}

fn find_key(entry: KeyEntry, series: [Series], categories: [Text]) -> KeyValue {
  KeyValue {
    series: series.find_where(each => match_key(each.name) == match_key(entry.series))
      else fail Mistake { message: "comparison: there's no series \"{entry.series}\"" },
    category: categories.find_where(name => match_key(name) == match_key(entry.category))
      else fail Mistake { message: "comparison: there's no category \"{entry.category}\"" },
  }
}

fn read_chart(entry: BriefEntry) -> Chart {
  categories = entry.categories.map(name => tidy(name))
  var series = List<Series>()
  for index, each in entry.series { series.push(read_series(each, index, categories.size)) }

  refuse_repeats("categories", categories)
  refuse_repeats("series", series.map(each => each.name))

  first = find_key(entry.comparison[0], series, categories)
  second = find_key(entry.comparison[1], series, categories)
  if first == second {
    fail Mistake { message: "comparison: it compares a value with itself" }
  }

  if entry.best is not none and entry.kind is not :ranking {
    fail Mistake { message: "best: it can only be used with the kind \"ranking\"" }
  }

  // A short headline that repeats the full one would give nothing up.
  short = entry.short_headline else entry.headline
  chart = Chart {
    headline: tidy(entry.headline),
    short_headline: if match_key(short) == match_key(entry.headline) { none } else { tidy(short) },
    source: tidy(entry.source),
    notes: entry.notes.map(note => tidy(note)),
    kind: if entry.kind is :lines { :lines } else { :bars },
    unit: read_unit(entry.prefix, entry.suffix),
    decimals: entry.decimals,
    categories: categories.map(name => Measured(name)),
    series,
    keys: [first, second],
  }

  if entry.kind is :ranking { chart.ranked(entry.best else :highest) } else { chart }
}

fn read_size(entry: SizeEntry, min_text: Int) -> AdSize {
  size = AdSize {
    name: entry.name,
    width: entry.width,
    height: entry.height,
    min_text: entry.min_text else min_text,
    reserved: entry.reserved.map(area => Rect.at(area.x, area.y, area.width, area.height)),
  }

  if not size.reserved.all(area => size.bounds().contains(area)) {
    fail Mistake { message: "sizes: a reserved area goes past the edge of \"{size.name}\"" }
  }

  size
}

pub fn parse(source: [u8]) -> Brief {
  entry = json.decode_strict<BriefEntry>(source) catch e { fail Mistake { message: "{e}" } }
  if entry.sizes.is_empty() {
    fail Mistake { message: "sizes: there has to be at least one" }
  }

  // Some disks ignore case, and there one size's file would replace another's.
  names = entry.sizes.map(size => size.name.lower_ascii())
  refuse_repeats("sizes", names)
  if names.has(sheet_name) {
    fail Mistake { message: "sizes: the name \"{sheet_name}\" is taken" }
  }

  Brief {
    chart: read_chart(entry),
    sizes: entry.sizes.map(size => read_size(size, entry.min_text)),
  }
}
