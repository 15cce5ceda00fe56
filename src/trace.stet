// A trace of packets, in the order that they arrived.
import ./bucket { Nanoseconds }

pub type Color = green | yellow | red

// The most that an IPv6 jumbogram can hold.
pub const max_packet_bytes = 4_294_967_295

pub type PacketBytes = Int where 1 <= it <= max_packet_bytes

pub data Packet { time: Nanoseconds, size: PacketBytes, incoming: Color? = none }

pub type Trace { pub readonly packets: List<Packet> }
  claim every i in 1..@packets.size { @packets[i - 1].time <= @packets[i].time }

pub fn Trace.new() -> Trace {
  claim result.packets.is_empty()

  Trace { packets: [] }
}

// Returns false, and adds nothing, if the packet arrived before the last one.
pub fn Trace.push(edit self, packet: Packet) -> Bool {
  claim result == every earlier in old @packets { earlier.time <= packet.time }
  claim @packets == if result { old @packets + [packet] } else { old @packets }

  if @packets.last() is some(last) and packet.time < last.time { return false }
  @packets.push(packet)
  true
}
