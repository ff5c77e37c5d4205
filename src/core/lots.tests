import random
import ./each_plant { Plant, plants_for, small_nursery }
import ./samples { day }

fn Parcel.plants(self) -> List<Plant> {
  (basis, lot) = match @lot.raised {
    :batch(id) => (matching.Basis.stock, id)
    :sowing(sow_on) => (matching.Basis.sowing, sow_on)
  }

  plant = Plant { ready_on: @lot.ready_on, source_id: @lot.source_id, basis, lot, need: @need }
  List.filled(@lot.plants, plant)
}

fn in_order(plants: [Plant]) -> List<Plant> {
  plants.sorted_by(it => (it.need?.site_id else 0, it.source_id, it.ready_on, it.lot))
}

test "each need gets the plants that it would if they were handed out one by one" (seed: u64) {
  var rng = random.new(seed)
  drawn = small_nursery(edit rng)
  today = day(drawn.today).day_number()
  for at in 0..drawn.seasons.size {
    parcels = hand_out(drawn.outlooks, drawn.earlier_plans(at), drawn.plan(at), today)
    expect in_order(parcels.flat_map(parcel => parcel.plants()))
      == in_order(plants_for(drawn, at).filter(it => it.need is not none))
  }
}
