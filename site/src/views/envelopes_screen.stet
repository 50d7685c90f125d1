import extra/data_table { column }
import ../state/store
import ./fish_table { FishTable }

pub view EnvelopesScreen() {
  live positions = store.survey.log.positions_where(fish => fish.envelope() is not none)

  <hgroup>
    <h1>"Envelopes"</h1>
    <p>
      "The survey has used {@positions.size.with_noun("envelope", "envelopes")}. Check the box against this list before it goes ashore."
    </p>
  </hgroup>
  <section class="panel">
    <FishTable
      positions={@positions}
      columns={[
        column("envelope", "Envelope no."),
        column("haul", "Haul"),
        column("species", "Species", filter: true),
        column("number", "Fish"),
        column("length", "Length, cm"),
        column("weight", "Weight, g"),
      ]}
      default_sort="envelope"
      label="Envelopes used"
      empty="No ear bones have been collected yet."
    />
  </section>
}
