// Which dialog is open.
import ./lane { Lane }
import ./span { Span }

pub type Overlay =
  | stretch(Lane, Span)
  | damage
  | design
  | day
  | crew
  | machine(Lane)
  | new_job
  | rename
  | ends
  | open_file
  | help

pub var current: Overlay? = none

pub fn open(overlay: Overlay) { @current = overlay }

pub fn close() { @current = none }
