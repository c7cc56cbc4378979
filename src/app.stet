// The state of the interface, and what the scientist can do to it. There are no ports here.
import ./field { Field }
import ./mosaic { Mosaic }
import ./plan { Plan }

pub data App { mosaic: Mosaic }

pub fn App.new(take given: Field, take chosen: Plan) -> App {
  App { mosaic: Mosaic.new(Frozen.of(given), chosen) }
}
