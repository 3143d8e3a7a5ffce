// The jump, Hurry and Take back, and the keys and pointers that are holding them down.
import ./session
import ./stage

pub type Holder = key(code: Text) | pointer(id: Int)

pub type Press = jump(Holder) | hurry(Holder) | take_back

// Only whatever began a jump can end it, so a second finger does no harm.
var jump_holder: Holder? = none

// Hurry lasts as long as any of these is down.
var hurry_holders = List<Holder>()

pub live is_jump_held = @jump_holder is not none
pub live is_hurry_held = not @hurry_holders.is_empty()

// These only work in play. A dialog passes keys on, and can open over a button that is down.
pub fn press(pressed: Press) {
  if session.phase != :playing { return }
  match pressed {
    :jump(holder) => if not @is_jump_held {
      @jump_holder = holder
      stage.gather()
    }
    :hurry(holder) => {
      @hurry_holders.push(holder)
      stage.wake()
    }
    :take_back => session.go_back(:leap)
  }
}

pub fn release(holder: Holder) {
  if @jump_holder == holder { stage.release() }
  forget(holder)
}

// The browser has taken this pointer away, as it does with a palm on the screen.
pub fn cancel(holder: Holder) {
  if @jump_holder == holder { stage.relax() }
  forget(holder)
}

fn forget(holder: Holder) {
  if @jump_holder == holder { @jump_holder = none }
  @hurry_holders.retain(other => other != holder)
}

// Calls off any jump, and ends Hurry.
pub fn drop_all() {
  stage.relax()
  @jump_holder = none
  @hurry_holders = []
}
