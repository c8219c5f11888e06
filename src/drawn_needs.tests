// Generated prerequisites, which never form a cycle.

// Each service has a byte, and needs the earlier services whose bits are set in it.
pub fn from_bits(bytes: [u8]) -> List<List<Size>> {
  List.filled_by(bytes.size, service => {
    var needs = List<Size>()
    for need in 0..service {
      if ((bytes[service] >> need) & 1) == 1 { needs.push(need) }
    }

    needs
  })
}
