{
  "/sequences/06647bebc45ac8ba891b18601ae80189": "{\"id\":\"06647bebc45ac8ba891b18601ae80189\",\"name\":\"ended\",\"steps\":[{\"role\":\"a\",\"command\":\"SETTLE 5,0.1\",\"timeout_seconds\":3600.000},{\"role\":\"a\",\"command\":\"*WAI\",\"timeout_seconds\":3600.000},{\"role\":\"a\",\"command\":\"MEAS?\",\"timeout_seconds\":3600.000},{\"role\":\"a\",\"command\":\"FETCH?\",\"timeout_seconds\":3600.000},{\"role\":\"b\",\"command\":\"MEAS?\",\"timeout_seconds\":0.050},{\"role\":\"b\",\"command\":\"*IDN?\",\"timeout_seconds\":3600.000},{\"role\":\"a\",\"command\":\"SWEEP 600\",\"timeout_seconds\":3600.000},{\"role\":\"a\",\"command\":\"*OPC?\",\"timeout_seconds\":3600.000}]}",
  "/runs/06647bebc462989000b5dee60e451507": "{\"id\":\"06647bebc462989000b5dee60e451507\",\"name\":\"ended\",\"instruments\":{\"a\":1,\"b\":2},\"status\":\"aborted\",\"step_count\":8,\"queued_at\":\"2027-01-07T14:47:39.535Z\",\"started_at\":\"2027-01-07T14:47:39.537Z\",\"ended_at\":\"2027-01-07T14:47:40.538Z\",\"report\":{\"status\":\"sent\",\"due_at\":\"2027-01-07T14:47:40.538Z\"},\"steps\":[{\"number\":1,\"role\":\"a\",\"instrument\":1,\"command\":\"SETTLE 5,0.1\",\"timeout_seconds\":3600.000,\"result\":\"passed\",\"sent_at\":\"2027-01-07T14:47:39.537Z\",\"ended_at\":\"2027-01-07T14:47:39.537Z\"},{\"number\":2,\"role\":\"a\",\"instrument\":1,\"command\":\"*WAI\",\"timeout_seconds\":3600.000,\"result\":\"passed\",\"sent_at\":\"2027-01-07T14:47:39.538Z\",\"ended_at\":\"2027-01-07T14:47:39.637Z\"},{\"number\":3,\"role\":\"a\",\"instrument\":1,\"command\":\"MEAS?\",\"timeout_seconds\":3600.000,\"result\":\"passed\",\"reply\":\"5.000\",\"sent_at\":\"2027-01-07T14:47:39.640Z\",\"ended_at\":\"2027-01-07T14:47:39.740Z\"},{\"number\":4,\"role\":\"a\",\"instrument\":1,\"command\":\"FETCH?\",\"timeout_seconds\":3600.000,\"result\":\"failed\",\"error\":\"-230,\\\"Data corrupt or stale\\\"\",\"sent_at\":\"2027-01-07T14:47:39.741Z\",\"ended_at\":\"2027-01-07T14:47:39.741Z\"},{\"number\":5,\"role\":\"b\",\"instrument\":2,\"command\":\"MEAS?\",\"timeout_seconds\":0.050,\"result\":\"timed_out\",\"sent_at\":\"2027-01-07T14:47:39.742Z\",\"ended_at\":\"2027-01-07T14:47:39.792Z\"},{\"number\":6,\"role\":\"b\",\"instrument\":2,\"command\":\"*IDN?\",\"timeout_seconds\":3600.000,\"result\":\"aborted\",\"aborted_by\":\"earlier_timeout\"},{\"number\":7,\"role\":\"a\",\"instrument\":1,\"command\":\"SWEEP 600\",\"timeout_seconds\":3600.000,\"result\":\"passed\",\"sent_at\":\"2027-01-07T14:47:39.794Z\",\"ended_at\":\"2027-01-07T14:47:39.794Z\"},{\"number\":8,\"role\":\"a\",\"instrument\":1,\"command\":\"*OPC?\",\"timeout_seconds\":3600.000,\"result\":\"aborted\",\"aborted_by\":\"engineer\",\"sent_at\":\"2027-01-07T14:47:39.795Z\",\"ended_at\":\"2027-01-07T14:47:40.538Z\"}]}",
  "/runs/06647bebc462989000b5dee60e451507/report": "Sequence: ended\nRun: 06647bebc462989000b5dee60e451507\nResult: aborted\nTotals: 4 passed, 1 failed, 1 timed out, 2 aborted\nInstruments: a at address 1, b at address 2\nStarted: 2027-01-07 06:47:39 -08\nEnded: 2027-01-07 06:47:40 -08\n\nStep 1 | a | SETTLE 5,0.1 | passed | sent 2027-01-07 06:47:39 -08, took 0s\nStep 2 | a | *WAI | passed | sent 2027-01-07 06:47:39 -08, took 99ms\nStep 3 | a | MEAS? | passed, reply 5.000 | sent 2027-01-07 06:47:39 -08, took 100ms\nStep 4 | a | FETCH? | FAILED, error -230,\"Data corrupt or stale\" | sent 2027-01-07 06:47:39 -08, took 0s\nStep 5 | b | MEAS? | TIMED OUT | sent 2027-01-07 06:47:39 -08, took 50ms\nStep 6 | b | *IDN? | ABORTED after a timeout on this instrument | not sent\nStep 7 | a | SWEEP 600 | passed | sent 2027-01-07 06:47:39 -08, took 0s\nStep 8 | a | *OPC? | ABORTED by the engineer | sent 2027-01-07 06:47:39 -08, took 743ms\n"
}
