// Long tables of packets are shown a page at a time.
import error
import markup

pub const packets_per_page = 200

pub type PacketNumber = Int where it >= 1

// Fails unless a trace of `count` packets has one with this number.
pub fn index_of(number: PacketNumber, count: Size) -> Size {
  if number > count {
    fail error.not_found("The trace's last packet is number {count}.")
  }

  number - 1
}

// A form that reloads the page from another packet. `kept` is its hidden fields.
pub fn jump_form(from: PacketNumber, count: Size, kept: Html) -> Html {
  """
    <form method="get" action="#packets">{kept}
    <label>Go to packet <input type="number" name="from" min="1" max="{count}" value="{from}" required></label>
    <button>Go</button>
    </form>
    """
}
