// What a newcomer needs to know.
import ./card { Status }
import ./forms { FormDialog }

table meaning(status: Status) -> Str {
  :requested => "It needs stakes."
  :staked    => "The stakes are in, but no machine may use them yet."
  :checked   => "A machine can follow the stakes."
  :built     => "The layer is done."
}

pub view HelpDialog(children: view()) {
  <FormDialog
    title="How it works"
    about="Machines build to the stakes that your crew sets. This board keeps you ahead of them."
  >
    <div class="stack">
      <dl class="statuses">
        for status in Status.all {
          <dt><span class="ground" data-status={status.name}></span>{status.label}</dt>
          <dd>{meaning(status)}</dd>
        }
        <dt><span class="ground flagged" data-status="built"></span>"Flagged"</dt>
        <dd>"It was built before a design change. Open it to accept it or rework it."</dd>
      </dl>
      <ul>
        <li>
          "Drag a card to the next column to move all of it. Open it, or drag along the map, to move just part."
        </li>
        <li>
          "Neighboring cards merge when their status and revision match, unless their flags differ, or they were built to different drawings."
        </li>
        <li>
          "Each layer waits for the one below. What a machine builds is ground for the next layer from the following morning."
        </li>
        <li>
          "Each evening, log how far the machines got. Days are working days, counted from tomorrow morning."
        </li>
        <li>
          "A station is a distance along the road. 122+50 is 12,250 feet, and 1+250 is 1,250 meters."
        </li>
      </ul>
      children()
    </div>
  </FormDialog>
}
