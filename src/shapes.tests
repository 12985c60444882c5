import sim
import ./fields { Field }
import ./layouts { Source }

// The first field is text.
fn sites_in(layout: Layout, line: [u8]) -> List<Site?> {
  cells = layout.cells(line)
  List.filled_by(layout.sources.size, at => {
    field = Field { name: "", width: if at == 0 { none } else { 8 }, role: :value }
    layout.site_of(field, try layout.sources[at]?.place, line, cells)
  })
}

// Any letter or digit of a token may be any other.
fn shape_of(layout: Layout, line: [u8]) -> List<Class> {
  tokens = sites_in(layout, line).map(found => found.map(site => {
    classes = site.token.of(line).map(byte => {
      if letters_and_digits.has(byte) { letters_and_digits } else { Class.only(byte) }
    })

    Token { site, classes }
  }))

  classes_of(layout, line, tokens)
}

fn layout_of(places: [Place]) -> Layout {
  Layout { sources: places.map(place => some(Source { place, notation: :hex })) }
}

fn fits(classes: [Class], line: [u8]) -> Bool {
  line.size == classes.size
    and not List.filled_by(line.size, at => classes[at].has(line[at])).has(false)
}

test "an operand that isn't read may change, and a label or a column may not move" {
  layout = layout_of([:column(0), :column(1), :after("A:"), :after("P:")])
  classes = shape_of(layout, "8002  TAX $00F1    A:82 SP:FF P:80\n")
  expect fits(
    classes,
    each("C0DE  LDA ($10),Y  A:00 SP:01 P:24\n", "8002  ASL A        A:82 SP:FF P:80\n"),
  )
  expect not fits(classes, "8002  LD  $00F1    A:82 SP:FF P:80\n")
  expect not fits(classes, "8002  TAX A:01     A:82 SP:FF P:80\n")
  expect not fits(classes, "8002  TAX $00F1    A:82  P:FF P:80\n")
}

test "a labelled value that isn't read may change too" {
  classes =
    shape_of(layout_of([:column(0), :after("A:"), :after("P:")]), "8002 Y:00 A:82 SP:FF P:80\n")
  expect fits(classes, "8002 Y:7F A:82 SP:01 P:80\n")
}

test "the value of a label that follows an empty one may change" {
  classes = shape_of(layout_of([:column(0), :after("A:"), :after("B:")]), "8002 A: B:80\n")
  expect fits(classes, "8004 A: B:7F\n")
}

test "an operand may change beside values that bare columns follow, but can't put them in quotes" {
  layout = Layout { ..layout_of([:after("A:"), :after("X:")]), separator: ',' }
  classes = shape_of(layout, "A:01,LDA #$FF,X:02,12\n")
  expect fits(classes, "A:01,STA ($1),X:02,34\n")
  expect not fits(classes, "A:01,\"DA #$FF,X:02,1\"\n")
}

// These are few, so that a changed byte often makes a label, a delimiter or an ignored line.
const alphabet = "AAP1:, \t\"#_=()+"

fn any_place() -> Place {
  from = Sim.below(12)
  match Sim.below(4) {
    0 => :column(from % 4)
    1 => :after(sim.one_of(["A", "A:", "P1", "#", "1,"]))
    2 => :bits(from, from + 1 + Sim.below(5))
    else => :chars(from, from + 1 + Sim.below(5))
  }
}

test "every line of a shape is a step with its tokens in the same places" (size: u8) {
  layout = Layout {
    ..layout_of(List.filled_by(1 + Sim.below(3), _ => any_place())),
    separator: sim.one_of([none, some(u8(',')), some(u8('\t')), some(u8('P'))]),
    ignored_prefixes: ["#", "A 1"],
  }

  var line = List.filled_by(size % 24, _ => alphabet.bytes[Sim.below(alphabet.size)])
  line.push('\n')
  if layout.reason_to_skip(line) is not none { return }
  classes = shape_of(layout, line)
  expect fits(classes, line) and classes.count(class => class.has('\n')) == 1

  for _ in 0..20 {
    other = classes.map(class => {
      choices = "{alphabet}\n".bytes.filter(byte => class.has(byte))
      choices[Sim.below(choices.size)]
    })

    expect layout.reason_to_skip(other) is none
    expect sites_in(layout, other) == sites_in(layout, line)
    for at, found in sites_in(layout, line) {
      if found is some(Site { token, .. }) and layout.sources[at]?.place is some(:after(_)) {
        expect layout.cuts_at_punctuation(line, token)
          or not layout.cuts_at_punctuation(other, token)
      }
    }
  }
}
