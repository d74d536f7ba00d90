// Reads the translator's tables, which are CSV files, and refuses any row that makes no sense.
import csv
import io
import unicode
import ./bilingual { Pair, is_blank }
import ./grammar { Exception, Grammar, Trigger }
import ./letters
import ./lexicon { Lexicon }
import ./places { OwnPlace, Places }
import ./template { Template }
import ./words

// `shared_tables` always means those that were read from the tables' folder, which every closure
// shares. `tables` means those that one closure is written with: the same, with its own places
// added.
pub data Tables { grammar: Grammar, places: Places, templates: List<Template>, lexicon: Lexicon }

pub type Sheet = mutations | triggers | joins | exceptions | places | templates

pub fn Sheet.file_name(self) -> Text { "{@name}.csv" }

pub data BadTable { sheet: Sheet, message: Text }

// What's wrong with the row that's being read.
pub data BadRow { message: Text }

data MutationRow is csv.Csv { mutation: Text, from: Text, to: Text }
data TriggerRow is csv.Csv { word: Text, mutation: Text?, with_article: Text? }
data JoinRow is csv.Csv { word: Text, before: Text, becomes: Text }
data ExceptionRow is csv.Csv { name: Text, after: Text?, becomes: Text? }
data PlaceRow is csv.Csv { english: Text, welsh: Text }
data TemplateRow is csv.Csv { name: Text, english: Text, welsh: Text }

pub fn load(folder: Path) -> Tables {
  parse(Map.of(Sheet.all, sheet => (sheet, io.read_text("{folder}/{sheet.file_name()}"))))
}

// `files` has the text of every sheet.
pub fn parse(files: Map<Sheet, Text>) -> Tables {
  var rules = Grammar {}, listed = Places.new(), templates = List<Template>()
  each_row<MutationRow>(files, :mutations, row => add_mutation(edit rules, row))
  each_row<TriggerRow>(files, :triggers, row => add_trigger(edit rules, row))
  each_row<JoinRow>(files, :joins, row => add_join(edit rules, row))
  each_row<ExceptionRow>(files, :exceptions, row => add_exception(edit rules, row))
  each_row<PlaceRow>(files, :places, row => add_place(edit listed, row))
  add_other_spellings(edit rules, listed.all)
  each_row<TemplateRow>(files, :templates, row => templates.push(read_template(row)))
  Tables { grammar: rules, places: listed, templates, lexicon: Lexicon.new(listed.all, rules) }
}

// Returns the tables as they'd be if they listed a closure's own places too.
pub fn Tables.with_places(self, own: [OwnPlace]) -> Tables {
  var rules = @grammar, listed = @places, known = @lexicon
  for place in own {
    listed.add(place.name)
    if place.is_fixed {
      // The tables may have come to list the place, in other capitals.
      found = listed.look_up(places.full_name(place.name))
      rules.fixed.add(if found is :found(same) { same.welsh } else { place.name.welsh })
    }
  }

  added = listed.all[@places.all.size..]
  add_other_spellings(edit rules, added)
  known.add_places(added, rules)
  Tables { grammar: rules, places: listed, templates: @templates, lexicon: known }
}

fn each_row<T: csv.Csv + Owned>(files: Map<Sheet, Text>, sheet: Sheet, add: fn(T) fails BadRow) {
  // A loose accent or an invisible character would hide a letter, a trigger or an exception.
  text = words.visible(files.get(sheet) else panic("every sheet was read"))
  var reader = csv.named_reader(text, ',') catch e { fail BadTable { sheet, message: "{e}" } }
  for column in csv.column_names<T>() {
    if not reader.names.any(name => name.trim() == column) {
      fail BadTable { sheet, message: "the first line has no heading '{column}'" }
    }
  }

  while reader.next() catch e { fail BadTable { sheet, message: "{e}" } } {
    if reader.row.all(cell => cell.is_blank()) { continue }  // Spreadsheets save such rows.
    row = reader.decode<T>(csv.RecordOptions { trim_cells: true }) catch e {
      fail BadTable { sheet, message: "{e}" }
    }

    add(row) catch e {
      fail BadTable { sheet, message: "line {reader.line}: {e.message}" }
    }
  }
}

fn read_letter(cell: Str) -> Text {
  if not letters.is_one_letter(cell) { fail BadRow { message: "'{cell}' isn't one Welsh letter" } }
  unicode.lower(cell)
}

fn read_word(cell: Str) -> Text {
  if cell.is_empty() or not cell.chars.all(char => grammar.is_word_char(char)) {
    fail BadRow { message: "'{cell}' isn't one word" }
  }

  grammar.word_key(cell)
}

// The form and the notices both put commas between names.
fn read_name(cell: Str) -> Text {
  name = unicode.words(cell).join(" ")
  if name.is_empty() { fail BadRow { message: "a name is blank" } }
  if name.chars.any(char => char == ',' or char.is_unsafe_to_print()) {
    fail BadRow { message: "a name can't have a comma or a control character" }
  }

  name
}

// A name is compared as a whole, so a slip such as A478 for A487 has to be caught here.
fn read_other_name(cell: Str, first_name: Str) -> Text {
  name = read_name(cell)
  if words.numbers_in(name) != words.numbers_in(first_name) {
    fail BadRow { message: "'{first_name}' and '{name}' have different numbers" }
  }

  name
}

fn add_mutation(edit rules: Grammar, row: MutationRow) {
  if is_blank(row.mutation) { fail BadRow { message: "it names no mutation" } }
  from = read_letter(row.from)
  to: Text = if row.to.is_empty() { "" } else { read_word(row.to) }
  edit changes = rules.mutations.get_or_insert(unicode.lower(row.mutation), Map())
  if changes.has(from) {
    fail BadRow { message: "'{from}' is listed twice for that mutation" }
  }

  changes[from] = to
}

fn add_trigger(edit rules: Grammar, row: TriggerRow) {
  word = read_word(row.word)
  if rules.triggers.has(word) { fail BadRow { message: "'{word}' is listed twice" } }
  mutation = row.mutation.map(name => unicode.lower(name))
  if mutation is some(name) and not rules.mutations.has(name) {
    fail BadRow { message: "there's no mutation called '{name}'" }
  }

  with_article = row.with_article.map(form => read_name(form))
  rules.triggers[word] = Trigger { mutation, with_article }
}

fn add_join(edit rules: Grammar, row: JoinRow) {
  word = read_word(row.word)
  becomes = read_word(row.becomes)
  if row.before.is_empty() { fail BadRow { message: "it names no letter" } }
  for cell in row.before.words() {
    letter = letters.plain_first(read_letter(cell))
    if rules.joins.has((word, letter)) {
      fail BadRow { message: "'{word}' is listed twice before '{letter}'" }
    }

    rules.joins[(word, letter)] = becomes
  }
}

fn has_exception(rules: Grammar, name: Str, after: Text?) -> Bool {
  rules.exceptions.any(other => other.after == after and unicode.equals_no_case(other.name, name))
}

fn add_exception(edit rules: Grammar, row: ExceptionRow) {
  name = read_name(row.name)
  after = row.after.map(word => grammar.word_key(word))
  if after is some(word) and not rules.triggers.has(word) {
    fail BadRow { message: "'{word}' isn't in {Sheet.triggers.file_name()}" }
  }

  if has_exception(rules, name, after) { fail BadRow { message: "'{name}' is listed twice" } }
  rules.exceptions.push(Exception {
    name,
    after,
    becomes: row.becomes.map(form => read_other_name(form, name)),
  })
}

// A spreadsheet may curl an apostrophe in one table and not in another. So an exception is listed
// again for each place that spells its name another way.
fn add_other_spellings(edit rules: Grammar, all: [Pair]) {
  by_name = rules.exceptions.group_by(listed => places.name_key(listed.name))
  for place in all {
    parts = place.welsh.split(' ').list()
    for count in 1..=parts.size {
      name = parts[..count].join(" ")
      for listed in by_name.get(places.name_key(name)) else [] {
        if name != listed.name and not has_exception(rules, name, listed.after) {
          rules.exceptions.push(Exception { ..listed, name })
        }
      }
    }
  }
}

fn add_place(edit listed: Places, row: PlaceRow) {
  // Each language's name is that of its own column.
  claim every place in listed.all {
    (old listed).all.has(place)
      or (place.welsh == unicode.words(row.welsh).join(" ")
        and place.english == unicode.words(row.english).join(" "))
  }

  listed.add(read_place(row.english, row.welsh))
}

// The cells have to be `words.visible` text.
pub fn read_place(english_cell: Str, welsh_cell: Str) -> Pair {
  english = read_name(english_cell)
  Pair { welsh: read_other_name(welsh_cell, english), english }
}

fn read_template(row: TemplateRow) -> Template {
  // Each language's wording is that of its own column.
  claim if succeeds {
    template.source(result.welsh) == row.welsh.lines().join("\n")
      and template.source(result.english) == row.english.lines().join("\n")
  }

  // A cell of several lines has CR LF between them if it was saved on Windows.
  wording = Pair { welsh: row.welsh.lines().join("\n"), english: row.english.lines().join("\n") }
  Template.parse(row.name, wording) catch e { fail BadRow { message: e.describe() } }
}
