// Units of volume, such as `m3`, and of flow, such as `L/s`.
import ./fraction { Fraction }
import ./ratio { Ratio }

// Each size is exact, by the unit's legal definition.
pub table Volume  | symbol: Str | picolitres: Int {
  litre           | "L"         | 1_000_000_000_000
  kilolitre       | "kL"        | 1_000_000_000_000_000
  megalitre       | "ML"        | 1_000_000_000_000_000_000
  cubic_metre     | "m3"        | 1_000_000_000_000_000
  cubic_foot      | "ft3"       | 28_316_846_592_000
  us_gallon       | "gal"       | 3_785_411_784_000
  imperial_gallon | "impgal"    | 4_546_090_000_000
}

pub table TimeUnit | symbol: Str | seconds: Int {
  second           | "s"         | 1
  minute           | "min"       | 60
  hour             | "h"         | 3600
  day              | "d"         | 86_400
}

pub data Unit { volume: Volume, per: TimeUnit? = none }

pub Unit is Shown {
  fn text(self) -> Text {
    if @per is some(time) { "{@volume.symbol}/{time.symbol}" } else { "{@volume.symbol}" }
  }
}

pub fn Unit.parse(text: Str) -> Unit? {
  (before_slash, after_slash) = text.cut('/')
  volume = try Volume.all.first_where(volume => volume.symbol == before_slash.replace("³", "3"))
  time_symbol = after_slash else return Unit { volume }
  Unit { volume, per: try TimeUnit.all.first_where(time => time.symbol == time_symbol) }
}

pub fn Unit.is_flow(self) -> Bool { @per is not none }

// In picolitres, or picolitres a second.
pub spec fn Unit.exact_size(self) -> Fraction {
  claim result.top > 0

  Fraction { top: @volume.picolitres, bottom: if @per is some(time) { time.seconds } else { 1 } }
}

// Returns what to multiply an amount by to have it in `target`, or none if one of the two units is
// a volume and the other is a flow.
pub fn Unit.factor_to(self, target: Unit) -> Ratio? {
  claim (result is not none) == ((@per is none) == (target.per is none))
  claim if result is some(factor) {
    factor.exact().equals(@exact_size().over(target.exact_size()))
  }

  if @is_flow() != target.is_flow() { return none }
  (from, to) = (@size(), target.size())
  factor = from.divided_by(to) else panic("no unit has a size of zero")
  proof fraction.product_of_equals(
    factor.exact(),
    from.exact(),
    to.exact().inverse(),
    @exact_size(),
    target.exact_size().inverse(),
  )
  factor
}

fn Unit.size(self) -> Ratio {
  claim result.exact().equals(@exact_size())

  volume = Ratio(@volume.picolitres)
  time = @per else return volume
  volume.divided_by(Ratio(time.seconds)) else panic("no unit of time is zero")
}

// Says which units there are, for someone who has named another.
pub fn choices() -> Text {
  volumes = Volume.all.map(volume => volume.symbol).join(", ")
  times = TimeUnit.all.map(time => "/{time.symbol}").join(", ")
  "the volumes are {volumes}, and a flow adds one of {times}"
}
