// Models that several modules' tests use.
import ./model { Model }

pub const small_json: Str = embed "../test/small.json"
pub const bank_json: Str = embed "../examples/bank.json"

pub fn small() -> Model { model.parse(small_json) }
pub fn bank() -> Model { model.parse(bank_json) }
