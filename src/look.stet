// The colors and symbols that everything is drawn with.
import extra/tui { Frame, Style }
import ./family { Item, Who }
import ./furniture { SurfaceKind }
import ./plan { Room, Spot }

// A color, written 0xRRGGBB.
pub type Rgb = Int where 0 <= it <= 0xffffff

// The game paints its own background, so that its colors work on a light terminal too.
pub const night: Rgb = 0x121218
pub const ink: Rgb = 0xdcd7cd
pub const faint: Rgb = 0x8a8794
pub const shadow: Rgb = 0x5c5a68
pub const alarm: Rgb = 0xffc83d
const flare: Rgb = 0xd81b60
pub const plaster: Rgb = 0x9a8f80

fn channel(color: Rgb, shift: Int) -> u8 {
  require 0 <= shift <= 16

  u8((color >> shift) & 0xff)
}

fn to_color(color: Rgb) -> tui.Color {
  :rgb(channel(color, 16), channel(color, 8), channel(color, 0))
}

pub fn style(color: Rgb, background: Rgb = night, bold: Bool = false) -> Style {
  Style { color: to_color(color), background: to_color(background), bold }
}

// A trouble spot's number, whose color nothing else has.
pub fn spot_style() -> Style { style(0xffffff, flare, bold: true) }

pub fn blank_frame(columns: Int, rows: Int) -> Frame {
  var frame = Frame.new((columns, rows))
  for row in 0..rows { frame.put(0, row, " ".repeat(columns), style(ink)) }
  frame
}

pub table person_color(who: Who) -> Rgb {
  :ada => 0xff7b72
  :ben => 0x6cb6ff
  :cal => 0x7ee787
  :dot => 0xe2a8ff
}

// Each person's things are in shades near their own color.
pub table item_look(item: Item) -> (Str, Rgb) {
  :adas_keys    => ("F", 0xff6b61)
  :adas_phone   => ("▮", 0xffa657)
  :bens_keys    => ("F", 0x6ca6ff)
  :bens_glasses => ("∞", 0x56e0f0)
  :cals_bag     => ("⌂", 0x56d364)
  :cals_phone   => ("▮", 0xd8f060)
  :dots_purse   => ("$", 0xc090ff)
  :dots_glasses => ("∞", 0xff8ad8)
  :mug          => ("u", 0xe8dcc0)
  :laundry      => ("≈", 0xb8c4d0)
}

// The digit that follows an item.
pub fn item_key(item: Item) -> Char { "1234567890".char_list()[Int(item)] }

// The shape of an empty surface, and the color behind it.
pub table surface_look(kind: SurfaceKind) -> (Str, Rgb) {
  :hook    => ("╶J╴", 0x4a4020)
  :tray    => ("└─┘", 0x4a4020)
  :shelf   => ("╘═╛", 0x4a4020)
  :table   => ("┬─┬", 0x4e3422)
  :counter => ("░░░", 0x3a4046)
  :washer  => ("[o]", 0x3a4046)
  :basin   => ("(_)", 0x3a4046)
  :sofa    => ("▄▄▄", 0x542a34)
  :bed     => ("~~~", 0x2e3458)
}

pub table spot_shape(spot: Spot) -> Str {
  :front_door          => "╌╌╌"
  :adas_pillow or :bens_pillow or :cals_pillow or :dots_pillow => "( )"
  :doormat or :washing or :bath or :kettle or :stove => "┄┄┄"
  :bins                => "U U"
  :sofa_left           => "▐▄▄"
  :sofa_right          => "▄▄▌"
  :armchair or :rocker => "▐▄▌"
  :desk_chair or :north_chair or :west_chair or :east_chair or :south_chair => " □ "
}

pub table floor_color(room: Room) -> Rgb {
  :main_bedroom or :cals_room or :dots_room => 0x1c1c28
  :utility or :bathroom                     => 0x182226
  :landing or :hall                         => 0x22201e
  :kitchen                                  => 0x1c221c
  :living_room                              => 0x261c1e
}

// Mixes `percent` of a color with the background that it's on.
pub fn fade(color: Rgb, background: Rgb, percent: Int) -> Rgb {
  require 0 <= percent <= 100

  [16, 8, 0].sum(shift => {
    (
      (Int(channel(color, shift)) * percent + Int(channel(background, shift)) * (100 - percent))
        / 100
    ) << shift
  })
}

expect fade(0xff8000, 0x000020, 50) == 0x7f4010
