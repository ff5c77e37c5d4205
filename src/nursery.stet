// Reads the records that the reports are worked out from.
import server/db { Tx }
import ./access
import ./batches { Batch }
import ./core/outlook { BatchRecords, Outlook, SourceRecords, SpeciesRecords }
import ./histories
import ./seed { Stock }
import ./sources { Source }
import ./species { Species }

// What a report calls a source.
pub data Label { species: Text, origin: Text }

pub type Nursery {
  pub readonly species: List<SpeciesRecords>,
  species_names: Map<Int, Text>,
  labels: Map<Int, Label>,
}

pub fn load(edit tx: Tx) -> Nursery {
  all_species = tx.all<Species>("select * from {access.species()} order by id")
  all_sources = tx.all<Source>("select * from {access.sources()} order by id")
  stocks = Map.of(tx.all<Stock>("select * from {seed.stock()}"), row => (row.source_id, row.left))
  var batches_of = load_batches(edit tx)
  var nursery = Nursery { species: [], species_names: Map(), labels: Map() }

  for kind in all_species {
    species.Details { name, seeds_per_tray, days, survival_percent } = kind.details.value
    nursery.species_names[kind.id.value] = name
    var records = List<SourceRecords>()
    for source in all_sources.filter(source => source.species_id == kind.id.value) {
      id = source.id.value
      nursery.labels[id] = Label { species: name, origin: source.details.value.origin }
      records.push(SourceRecords {
        id,
        range: source.details.value.elevation_m,
        seeds_left: stocks.get(id) else panic("each source has a stock of seed"),
        batches: batches_of.swap_remove(id) else [],
      })
    }

    nursery.species.push(SpeciesRecords {
      id: kind.id.value,
      days,
      seeds_per_tray,
      estimates: survival_percent,
      sources: records,
    })
  }

  nursery
}

// Returns the batches of each source that has any.
fn load_batches(edit tx: Tx) -> Map<Int, List<BatchRecords>> {
  var by_source = Map<Int, List<BatchRecords>>()

  // A few hundred at a time, so that years of entries don't keep other requests waiting.
  for some_batches in tx.all<Batch>("select * from {access.batches()} order by id").chunks(500) {
    entries = histories.entries_of(edit tx, some_batches.map(batch => batch.id))
    for batch in some_batches {
      records = BatchRecords {
        id: batch.id,
        trays: batch.details.value.trays,
        history: batch.history(entries),
      }

      by_source.get_or_insert(batch.source_id, []).push(records)
    }
  }

  by_source
}

// Returns one for each source, by species.
pub fn Nursery.outlooks(self) -> List<Outlook> {
  claim outlook.are_of(result, @species)

  outlook.assess_all(@species) catch _ { panic("a history that doesn't add up is never saved") }
}

pub fn Nursery.label(self, source_id: Int) -> Label {
  @labels.get(source_id) else panic("each source has a label")
}

pub fn Nursery.species_name(self, species_id: Int) -> Text {
  @species_names.get(species_id) else panic("each species has a name")
}
