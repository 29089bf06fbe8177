// Meshes and trials for the tests that have generated inputs.
import system { FakeDisk }
import ../fake_mesh { FakeMesh, job_for }
import ../radios { Radios }
import ./helpers { for_good, set_up, town }

with Fs, Disk, FileInfo, FileControl = FakeDisk.new(), Radios = FakeMesh.new(town)

// A radio of a generated mesh. Its links go to earlier radios, so it always has a route.
pub data Roof { links: (u8, u8), is_gateway: Bool, quirk: u8, outage_at: u8 }
pub type Roofs = List<Roof> where 1 <= it.size <= 8

pub fn set_up_generated(roofs: Roofs) -> Text {
  var map = "gateway r0\n"
  for at in 1..roofs.size {
    map += "link r{at} r{Int(roofs[at].links.0) % at}\nlink r{at} r{at - 1 - Int(roofs[at].links.1) % at}\n"
    if roofs[at].is_gateway and at % 2 == 1 { map += "gateway r{at}\n" }
  }

  set_up(map, [])
  for at, roof in roofs {
    from_ms = Int(roof.outage_at) * 3000
    Radios.radios[at].quirk = match roof.quirk % 16 {
      1 => :bricks
      2 => :falls_back(1)
      3 => :ignores_orders
      4 => :never_confirms
      5 => :garbles(2)
      6 => :down(from_ms, for_good)
      7 => :down(from_ms, from_ms + 300_000)
      else => :healthy
    }
  }

  map
}

pub const short_soak = 30s

// The first few radios, which have routes over each other, and any that have none without them.
pub fn trial_for(map: Str, size: Int) -> List<Text> {
  job = job_for(map, Radios.mesh.names.first_items(size).map(name => name[..]))
  job.mesh.names_where(radio => job.is_given_up[radio])
}
