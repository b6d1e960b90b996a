// The routes for the lists that advisers choose from.
import json { Json }
import server/http { Request, Response }
import server/verbs { Verbs }
import ./access { Coordinator }
import ./places { Latitude, Longitude, Place }
import ./state { database, Name, Slug, Village }

pub fn add_routes(edit router: http.Router<Text>) { router.write("PUT /villages/:id", put_village) }

data NewVillage is Json { name: Name, latitude: Latitude, longitude: Longitude }
data VillageView is Json { id: Text, name: Text, latitude: F64, longitude: F64 }

fn village_view(id: Str, village: Village) -> VillageView {
  Place { latitude, longitude } = village.place
  VillageView { id, name: village.name, latitude, longitude }
}

fn put_village(by: Coordinator, request: Request, id: Slug, new: NewVillage) -> Response {
  place = Place { latitude: new.latitude, longitude: new.longitude }
  village = Village { name: new.name, place }
  database.write(request, by.caller, (state, _) => {
    status: u16 = if state.villages.has(id) { 200 } else { 201 }
    state.villages.put(id, village)
    http.json_of(status, village_view(id, village))
  })
}
