// The public routes, which tell an editor what they have to work with.
import json { Json }
import server/http { Anyone }
import server/verbs { Verbs }
import ./kitchen/cooks { Cook }

pub fn add_routes(edit router: http.Router<Text>) { router.read("GET /cooks", list_cooks) }

data Cooks is Json { cooks: List<Cook>, test_kitchen: Cook }

fn list_cooks(_: Anyone) -> Cooks {
  Cooks { cooks: cooks.dozen, test_kitchen: cooks.test_kitchen }
}
