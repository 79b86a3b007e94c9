// Probes for the tests that need no server.
import ./inference { Probe }
import ./units { PacketSize }

pub fn arrived(size: PacketSize) -> Probe { Probe { size, outcome: :arrived } }
pub fn bounced(size: PacketSize) -> Probe { Probe { size, outcome: :bounced } }
pub fn vanished(size: PacketSize) -> Probe { Probe { size, outcome: :vanished } }

pub fn reported(size: PacketSize, reported_mtu: PacketSize) -> Probe {
  Probe { size, outcome: :bounced, reported_mtu }
}
