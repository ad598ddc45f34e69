// The drawings of the machines.
import ./lane { Layer }

// The kind of machine that builds a layer, facing right.
pub view MachineArt(layer: Layer) {
  <svg class="art" viewBox="0 0 56 30" aria-hidden="true">
    match layer {
      :subgrade | :base => <Grader/>
      :paving => <Paver/>
    }
  </svg>
}

view Grader() {
  <path class="steel" d="M7 6h2v7H7zM33 15h2v8h-2zM29 22h11l2 7H30z"/>
  <path class="paint" d="M2 13h14V3h11l2 8h15l8 8-2 3-8-7H29v7H2z"/>
  <path class="glass" d="M18.5 5.5H25l1.5 7h-8z"/>
  for x in [8, 20, 50] { <circle class="wheel" cx={x} cy="24.5" r="3.5"/> }
}

view Paver() {
  <path class="steel" d="M12 2h22v2.5H12zM14 4h1.5v9H14zM30 4h1.5v9H30zM2 24h11v5H2z"/>
  <path class="paint" d="M6 17l5-5h25v4l3-6h15l-4 12H6z"/>
  <rect class="wheel" x="18" y="22" width="28" height="6" rx="3"/>
}
