// Pictures of coins and of the balance.
import markup
import ./balance { Outcome, Weighing }
import ./imprint
import ./puzzle { Coin, Standing, Suspect, coin_label, good_coin, standing }
import ./svg { Point, Style }

const coin_radius = 14
const coin_pitch = 30
const coins_per_layer = 3

const arm_length = 62
const pivot_height = 28
const wood = "#7a5230"

pub table fill_of(known: Standing) -> Str {
  :heavy_or_light => "#f6cb52"
  :maybe_heavy    => "#f29b7c"
  :maybe_light    => "#a5d8f3"
  :cleared        => "#e4e2dc"
}

// Draws a coin around `center`. Its color shows what's known of it, if `suspects` is given. A
// question card gives none, since the colors would do the detective's work.
pub fn coin(number: Coin, center: Point, suspects: [Suspect]?, scale: F64 = 1.0) -> Html {
  fill = match suspects {
    some(open) => fill_of(standing(number, open))
    none => fill_of(if number == good_coin { :cleared } else { :heavy_or_light })
  }

  face: Html = """
    <circle r="{coin_radius}" fill="{fill}" stroke="#5c4a26" stroke-width="1.2"/>
    <circle r="11.3" fill="none" stroke="#fff" stroke-opacity="0.6"/>

    """
  label = svg.text(
    coin_label(number),
    Point { x: 0, y: 5 },
    Style { size: 14, is_bold: true, anchor: :middle },
  )

  // Saving looks for this group, to tell our pictures from other files.
  svg.group(imprint.coin_role, center, [face, label], scale)
}

// Draws the coins side by side, centered on `center`.
pub fn coin_row(coins: [Coin], center: Point, suspects: [Suspect]?, scale: F64) -> Html {
  pitch = coin_pitch + 4
  var row = List<Html>()
  for index, number in coins {
    row.push(coin(number, Point { x: (2 * index + 1 - coins.size) * pitch / 2, y: 0 }, suspects))
  }

  svg.group("row", center, row, scale)
}

// How far the left pan is below its resting height. The right pan is as far above it.
table left_drop(outcome: Outcome) -> Int {
  :left_sinks  => 14
  :level       => 0
  :right_sinks => -14
}

// Draws the balance standing on `foot`. At scale 1 it's 224 wide and at most 123 high.
pub fn scales(
  weighing: Weighing,
  tilt: Outcome,
  foot: Point,
  suspects: [Suspect]?,
  scale: F64 = 1.0,
) -> Html {
  drop = left_drop(tilt)
  left_end = Point { x: -arm_length, y: drop - pivot_height }
  right_end = Point { x: arm_length, y: -drop - pivot_height }
  frame: Html = """
    <path d="M0 {-pivot_height} L15 -4 H-15 Z" fill="#b08a5a"/>
    <rect x="-36" y="-5" width="72" height="5" rx="2.5" fill="{wood}"/>
    <path d="M{left_end.x} {left_end.y} L{right_end.x} {right_end.y}" stroke="{wood}" stroke-width="5" stroke-linecap="round"/>
    <circle cy="{-pivot_height}" r="4.5" fill="{svg.paper}" stroke="{wood}" stroke-width="2.5"/>

    """

  left = pan(weighing.coins_on(:left), left_end, suspects)
  right = pan(weighing.coins_on(:right), right_end, suspects)
  svg.group("balance", foot, [frame, left, right], scale)
}

// Draws a pan on a post above the beam's end, so that no chain hides a coin's number.
fn pan(coins: [Coin], beam_end: Point, suspects: [Suspect]?) -> Html {
  dish: Html = """
    <path d="M0 0 V-15" stroke="{wood}" stroke-width="4" stroke-linecap="round"/>
    <path d="M-50 -22 H50 Q46 -14 30 -14 H-30 Q-46 -14 -50 -22 Z" fill="{wood}"/>

    """

  var parts: List<Html> = [dish]
  for index, center in pile(coins.size) { parts.push(coin(coins[index], center, suspects)) }
  svg.group("pan", beam_end, parts)
}

// Returns where each coin of a pan sits, in reading order: one layer, or two with the wider below.
fn pile(count: Size) -> List<Point> {
  claim result.size == count

  upper = if count > coins_per_layer { count / 2 } else { 0 }
  lower = count - upper
  floor = -23 - coin_radius
  rise = if upper == lower { 29 } else { 25 }  // A shorter layer nests between the coins below.
  layer(upper, floor - rise) + layer(lower, floor)
}

fn layer(count: Size, y: Int) -> List<Point> {
  List.filled_by(count, index => Point { x: (2 * index + 1 - count) * coin_pitch / 2, y })
}
