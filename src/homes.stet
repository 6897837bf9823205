// The embassy's homes, which the office keeps the list of.
import calls
import fields
import unicode
import extra/text_order
import server/backend { User }
import ./access
import ./state { Address, Home, Name, State }

pub data HomeDetails { name: Name, address: Address = "" }

pub data ListedHome { key id: Text, name: Text, address: Text }

pub ListedHome is fields.Fields

export query list(user: User, db: State) -> List<ListedHome> {
  access.permit(user, :list_homes)
  by_name(db).map(((id, home)) => ListedHome { id, name: home.name, address: home.address })
}

// Every home with its id, in the order that people would look for them.
pub fn by_name(db: State) -> List<(Text, Home)> {
  var homes = db.homes.all().to_list()
  text_order.sort_by(edit homes, ((_, home)) => home.name)
  homes
}

export mutation add(user: User, edit db: State, details: HomeDetails) -> Text {
  access.permit(user, :manage_homes)
  id = db.new_public_id("home")
  check_name_is_free(db, id, details.name)
  db.homes.insert(id, Home { name: details.name, address: details.address })
  id
}

// The handyman goes by a home's name, so two alike would send him to the wrong door.
fn check_name_is_free(db: State, id: Str, name: Str) {
  for row in db.homes.all() {
    if row.key() != id and unicode.name_key(row.value().name) == unicode.name_key(name) {
      fail calls.invalid("Another home has that name.", field: "name")
    }
  }
}
