import io
import system { FakeDisk }
import ./crew { JobList, Jobs }
import ./helpers { input_of, rows_of, small_space }
import ./spool { Scratch, Store }

with Fs, Disk, FileInfo, FileControl = FakeDisk.new()
with Scratch = Store(small_space(), 0), Jobs = JobList()

fn listed(dealt: Deal) -> List<(u32, Text)> {
  var buffer = List<u8>(), found = List<(u32, Text)>()
  for bucket in 0..dealt.ranges.count {
    size = dealt.load(bucket, edit buffer)
    deal.each_sized(buffer[..size], (key, line) => {
      found.push((key, line[1..].utf8_lossy().replace("\t", ",")))
    })
  }

  found.sorted()
}

test "each line is dealt out with its position" {
  source = input_of(["b,a,,1,x\r", "", "s,lost,,1", "c,c,,1", "d,c,,1", "a,,,0"])
  found = rows_of(small_space(), source, source)
  expect listed(found.placed) == [(0, "a,,,0"), (1, "b,a,,1,x"), (4, "s,lost,,1")]
  expect listed(found.unplaced) == [(6, "d,c,,1"), (7, "c,c,,1")]
  expect found.length == 6 and found.strays_from == 4
}

test "an input that has changed by the second reading is refused, but it may have grown" {
  source = input_of(["a,,,1,x"])
  expect rows_of(small_space(), source, input_of(["a,,,1,y"])) fails input.Unreadable {
    cause: io.Error { reason: :changed, .. },
  }

  expect listed(rows_of(small_space(), source, input_of(["a,,,1,x", "b"])).placed)
    == [(0, "a,,,1,x")]
}
