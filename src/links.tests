import system { Disks, FakeDisk }

with Fs, Disk, FileInfo, FileControl, Disks = FakeDisk.new()

// /scratch/near leads to /kept/current, which leads to /kept/v1. /scratch/far leads straight there.
fn make_links() {
  for folder in ["/kept/v1", "/scratch"] { io.make_folders(system.any_path(folder)) }
  io.save("/kept/v1/f", "")
  file_details.make_symlink("v1", "/kept/current")
  file_details.make_symlink("../kept/current", "/scratch/near")
  file_details.make_symlink("/kept/v1", "/scratch/far")
}

test "a route has each name that's passed, through any links" {
  make_links()
  expect route_to("/kept/v1/f", "/kept/v1/f").passed.is_empty()

  route = route_to("/scratch/far/f", "/kept/v1/f")
  expect route.passed == ["/scratch", "/scratch/far", "/kept", "/kept/v1", "/kept/v1/f"]
  expect route.links.size == 1 and route_to("/scratch/near/f", "/kept/v1/f").links.size == 2
}

test "the lasting part of a way starts where it leaves the fleeting places, and keeps its links" {
  make_links()
  (way, lasting) = each(
    ("/kept/current/f", "/kept/current/f"),
    ("/scratch/near/f", "/kept/current/f"),
    ("/scratch/far/f", "/kept/v1/f"),
    ("/scratch/../kept/current/f", "/kept/current/f"),
    ("/scratch/gone/f", "/scratch/gone/f"),
  )
  expect lasting_part(way, path => path.starts_with("/scratch")) == lasting
}
