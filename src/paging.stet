// Long tables of packets are shown a page at a time.
import error
import markup

pub const packets_per_page = 200

pub type PacketNumber = Int where it >= 1

// Fails unless a trace of `count` packets has one with this number.
pub fn index_of(number: PacketNumber, count: Size) -> Size {
  if number > count {
    fail error.not_found("The trace's last packet is number {count}.")
  }

  number - 1
}

// Controls that reload the page from another packet. `kept` is hidden fields for the rest of its
// query. The two neighbors are the indexes of their pages' first packets.
pub fn navigation(
  from: PacketNumber,
  count: Size,
  previous: Size?,
  next: Size?,
  kept: Html,
) -> Html {
  """
    <nav>
    <form action="#packets">{kept}{step("Previous", previous)} {step("Next", next)}</form>
    <form action="#packets">{kept}
    <label>Go to packet <input type="number" name="from" min="1" max="{count}" value="{from}" required></label>
    <button>Go</button>
    </form>
    </nav>
    """
}

fn step(label: Str, target: Size?) -> Html {
  index = target else return "<button disabled>{label}</button>"
  "<button name='from' value='{index + 1}'>{label}</button>"
}
