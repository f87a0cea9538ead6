// Caves and How to play, which open over the rest of the page.
import ./chooser { Chooser }
import ./help { Help }

var shows_caves = false
var shows_help = false

pub live is_open = @shows_caves or @shows_help

pub fn open_caves() { @shows_caves = true }

pub fn open_help() { @shows_help = true }

pub view Dialogs() {
  if @shows_help { <Help on.close={@shows_help = false}/> }
  if @shows_caves { <Chooser on.close={@shows_caves = false}/> }
}
