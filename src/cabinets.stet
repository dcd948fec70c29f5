// The examiner keeps a cabinet of examples for each topic.
import ./cabinets/chairs
import ./cabinets/pets
import ./cabinets/sandwiches
import ./examples { Example }
import ./features { Topic }

pub fn of(topic: Topic) -> List<Example> {
  match topic {
    :sandwich => sandwiches.cabinet
    :chair => chairs.cabinet
    :pet => pets.cabinet
  }
}
