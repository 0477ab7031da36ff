// The rooms and offers that most scenes start from. Each offer is as it was when it was made.
import server/scenarios { TestClient }
import ./account { joined }
import ./offers { Deal, ann_and_attic, offered }
import ./rooms { RoomDetails, attic }

pub data BusySummer {
  ann: TestClient,
  room: Text,
  bo: TestClient,
  cy: TestClient,
  di: TestClient,
  ed: TestClient,
  flo: TestClient,
  bo_offer: Deal,
  cy_offer: Deal,
  di_offer: Deal,
  ed_offer: Deal,
  flo_offer: Deal,
  all_offers: List<Deal>,
}

// Ann's attic, with five offers. Bo's is the highest, but Cy, Di and Ed together pay $2,450. Flo
// pays more than Di, and comes a day too soon after Cy, so the best with her is $2,000.
pub fn busy_summer() -> BusySummer {
  (ann, room) = ann_and_attic()
  (bo, cy, di, ed, flo) = (joined("Bo"), joined("Cy"), joined("Di"), joined("Ed"), joined("Flo"))
  bo_offer = offered(bo, room, "06-01", "09-01", 2_100)
  cy_offer = offered(cy, room, "06-01", "06-24", 690)
  di_offer = offered(di, room, "06-26", "08-07", 840)
  ed_offer = offered(ed, room, "08-09", "09-01", 920)
  flo_offer = offered(flo, room, "06-25", "08-04", 1_080)
  all_offers: List<Deal> = [bo_offer, cy_offer, di_offer, ed_offer, flo_offer]
  BusySummer {
    ann,
    room,
    bo,
    cy,
    di,
    ed,
    flo,
    bo_offer,
    cy_offer,
    di_offer,
    ed_offer,
    flo_offer,
    all_offers,
  }
}

pub data QuietSummer {
  ann: TestClient,
  room: Text,
  al: TestClient,
  bo: TestClient,
  al_offer: Deal,
  bo_offer: Deal,
}

// Ann's attic, with one cleaning day. Al offers $5,000 for all of it, and Bo $800 for June.
pub fn quiet_summer() -> QuietSummer {
  (ann, al, bo) = (joined("ann"), joined("al"), joined("bo"))
  room = ann.send(Server.rooms.post(RoomDetails { ..attic(), title: "Attic", cleaning_days: 1 }))
  al_offer = offered(al, room, "06-01", "09-01", 5_000)
  bo_offer = offered(bo, room, "06-01", "07-01", 800)
  QuietSummer { ann, room, al, bo, al_offer, bo_offer }
}
