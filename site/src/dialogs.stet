// Which dialog is over the page, if any. The clock waits while one is open.
import ./folk { Person }

pub type Overlay = card(Person) | ending | help

pub var overlay: Overlay? = none

pub fn show(chosen: Overlay) { @overlay = chosen }
pub fn close() { @overlay = none }
