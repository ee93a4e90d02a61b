// What earlier rings mean for new ones.
import ./housing { Address, Application, Id }
import ./ring { Number, Ring }

pub type History { open_by_household: Map<Id, Number>, open_by_home: Map<Address, Number> }

pub fn History.new(rings: [Ring]) -> History {
  var history = History { open_by_household: Map(), open_by_home: Map() }
  for each in rings {
    for member in each.swap.members {
      history.open_by_household[member.household] = each.number
      history.open_by_home[member.home.address] = each.number
    }
  }

  history
}

// Says why an earlier ring keeps this application out of a new one, if one does.
pub fn History.bar(self, application: Application) -> Text? {
  if @open_by_household.get(application.household) is some(number) {
    return "it's in ring {number}"
  }

  if @open_by_home.get(application.home.address) is some(number) {
    return "its home is in ring {number}"
  }

  none
}
