const usual = Policy { grace: 24h, min_free: 10 }

fn is_short_with(available: Int, total: Int, files_free: Int, files: Int) -> Bool {
  usual.is_short(unix.DiskSpace { total, free: total, available, files, files_free })
}

test is_short_with {
  100, 1000, 50, 100     => false
  99, 1000, 50, 100      => true
  900, 1000, 9, 100      => true
  900, 1000, 0, 0        => false  // Btrfs has no count of inodes.
  0, 0, 0, 0             => false
  1 << 61, 1 << 62, 0, 0 => false
}
