// What `survey` and `map` print.
import server/scenarios { CommandResult, run_command }
import /src/main
import ./helpers { arguments, with_downlink }

with main

test "the map tells real zeros from the others" with scenarios {
  with_downlink(() => {
    expect run_command("map {arguments}") == CommandResult {
      stdout: """
        file,offset,length,state
        image,0,4,received
        image,4,4,unfilled
        image,8,8,hole
        image,16,4,zeros
        image,20,4,unlogged
        image,24,6,hole
        radar,0,10,hole

        """,
    }
  })
}

test "the survey counts the bytes in each state" with scenarios {
  with_downlink(() => {
    expect run_command("survey {arguments}") == CommandResult {
      stdout: """
        file         arrived  received  zeros  hole  unfilled  unlogged  disputed  damaged
        image          26.6%         4      4    14         4         4         0        0
        radar           0.0%         0      0    10         0         0         0        0
        (all files)    20.0%         4      4    24         4         4         0        0

        """,
    }
  })
}
