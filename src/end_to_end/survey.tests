// What `survey` and `map` print.
import server/scenarios { CommandResult, run_command, write_file }
import /src/main
import ./helpers { arguments, with_downlink, write_solid }

with main

test "the map tells real zeros from the others" with scenarios {
  with_downlink(() => {
    expect run_command("map {arguments}") == CommandResult {
      stdout: """
        file,offset,length,state
        image,0,4,received
        image,4,4,unfilled
        image,8,8,hole
        image,16,4,zeros
        image,20,4,unlogged
        image,24,6,hole
        radar,0,10,hole

        """,
    }
  })
}

test "the survey counts the bytes in each state" with scenarios {
  with_downlink(() => {
    expect run_command("survey {arguments}") == CommandResult {
      stdout: """
        file         arrived  received  zeros  hole  unfilled  unlogged  disputed  damaged
        image          26.6%         4      4    14         4         4         0        0
        radar           0.0%         0      0    10         0         0         0        0
        (all files)    20.0%         4      4    24         4         4         0        0

        """,
    }
  })
}

fn write_every_state() {
  write_solid(
    "a,40,\nb,1200,2027-03-02T00:00:00Z\nempty,0,",
    "file,offset,length,crc32\na,0,4,ed82cd11\na,8,4,\na,15,5,3610a686\na,20,6,\n",
    [("a", "abcd{"\u{0}".repeat(8)}xyzhellpab")],
  )
}

test "one file can have bytes in every state, and an empty one has no ranges" with scenarios {
  with_downlink(() => {
    write_every_state()
    expect run_command("map {arguments}") == CommandResult {
      stdout: """
        file,offset,length,state
        a,0,4,received
        a,4,4,unfilled
        a,8,4,zeros
        a,12,3,unlogged
        a,15,5,damaged
        a,20,6,disputed
        a,26,14,hole
        b,0,1200,hole

        """,
    }
  })
}

test "the survey has a column for every state, and an empty file is all there" with scenarios {
  with_downlink(() => {
    write_every_state()
    expect run_command("survey {arguments}") == CommandResult {
      stdout: """
        file         arrived  received  zeros   hole  unfilled  unlogged  disputed  damaged
        a              20.0%         4      4     14         4         3         6        5
        b               0.0%         0      0  1,200         0         0         0        0
        empty         100.0%         0      0      0         0         0         0        0
        (all files)     0.6%         4      4  1,214         4         3         6        5

        """,
    }
  })
}

test "a resend only clears damage if its checksum matches" with scenarios {
  with_downlink(() => {
    log = "file,offset,length,crc32\na,0,20,\na,4,12,d501f6e7\n"
    write_solid("a,20,", log, [("a", "abcdefghijklmnopqrst")])
    write_file("resend.csv", "crc32,length,offset,file\n08337bb5,4,4,a\n,4,12,a\n")
    expect run_command("map {arguments} --log resend.csv") == CommandResult {
      stdout: "file,offset,length,state\na,0,8,received\na,8,8,damaged\na,16,4,received\n",
    }
  })
}
