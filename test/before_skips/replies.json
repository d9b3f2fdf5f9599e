{
  "/sequences/06647d88d46b4084c3418461aa1f58e1": "{\"id\":\"06647d88d46b4084c3418461aa1f58e1\",\"name\":\"ended\",\"steps\":[{\"role\":\"a\",\"command\":\"SETTLE 5,0.1\",\"timeout_seconds\":3600.000},{\"role\":\"a\",\"command\":\"*WAI\",\"timeout_seconds\":3600.000},{\"role\":\"a\",\"command\":\"MEAS?\",\"timeout_seconds\":3600.000,\"min_volts\":4.900,\"critical\":true},{\"role\":\"a\",\"command\":\"MEAS?\",\"timeout_seconds\":3600.000,\"max_volts\":1.000},{\"role\":\"b\",\"command\":\"MEAS?\",\"timeout_seconds\":0.050},{\"role\":\"b\",\"command\":\"*IDN?\",\"timeout_seconds\":3600.000},{\"role\":\"a\",\"command\":\"FETCH?\",\"timeout_seconds\":3600.000,\"critical\":true},{\"role\":\"a\",\"command\":\"*RST\",\"timeout_seconds\":3600.000}]}",
  "/runs/06647d88d47310362be46d2e9a84c523": "{\"id\":\"06647d88d47310362be46d2e9a84c523\",\"name\":\"ended\",\"instruments\":{\"a\":1,\"b\":2},\"status\":\"timed_out\",\"step_count\":8,\"queued_at\":\"2027-01-07T16:43:09.578Z\",\"started_at\":\"2027-01-07T16:43:09.579Z\",\"ended_at\":\"2027-01-07T16:43:09.937Z\",\"report\":{\"status\":\"sent\",\"due_at\":\"2027-01-07T16:43:09.937Z\"},\"steps\":[{\"number\":1,\"role\":\"a\",\"instrument\":1,\"command\":\"SETTLE 5,0.1\",\"timeout_seconds\":3600.000,\"result\":\"passed\",\"sent_at\":\"2027-01-07T16:43:09.579Z\",\"ended_at\":\"2027-01-07T16:43:09.579Z\"},{\"number\":2,\"role\":\"a\",\"instrument\":1,\"command\":\"*WAI\",\"timeout_seconds\":3600.000,\"result\":\"passed\",\"sent_at\":\"2027-01-07T16:43:09.580Z\",\"ended_at\":\"2027-01-07T16:43:09.679Z\"},{\"number\":3,\"role\":\"a\",\"instrument\":1,\"command\":\"MEAS?\",\"timeout_seconds\":3600.000,\"min_volts\":4.900,\"critical\":true,\"result\":\"passed\",\"reply\":\"5.000\",\"sent_at\":\"2027-01-07T16:43:09.681Z\",\"ended_at\":\"2027-01-07T16:43:09.781Z\"},{\"number\":4,\"role\":\"a\",\"instrument\":1,\"command\":\"MEAS?\",\"timeout_seconds\":3600.000,\"max_volts\":1.000,\"result\":\"failed\",\"reply\":\"5.000\",\"error\":\"out of limits\",\"sent_at\":\"2027-01-07T16:43:09.783Z\",\"ended_at\":\"2027-01-07T16:43:09.883Z\"},{\"number\":5,\"role\":\"b\",\"instrument\":2,\"command\":\"MEAS?\",\"timeout_seconds\":0.050,\"result\":\"timed_out\",\"sent_at\":\"2027-01-07T16:43:09.885Z\",\"ended_at\":\"2027-01-07T16:43:09.935Z\"},{\"number\":6,\"role\":\"b\",\"instrument\":2,\"command\":\"*IDN?\",\"timeout_seconds\":3600.000,\"result\":\"aborted\",\"aborted_by\":\"earlier_timeout\"},{\"number\":7,\"role\":\"a\",\"instrument\":1,\"command\":\"FETCH?\",\"timeout_seconds\":3600.000,\"critical\":true,\"result\":\"failed\",\"error\":\"-230,\\\"Data corrupt or stale\\\"\",\"sent_at\":\"2027-01-07T16:43:09.937Z\",\"ended_at\":\"2027-01-07T16:43:09.937Z\"},{\"number\":8,\"role\":\"a\",\"instrument\":1,\"command\":\"*RST\",\"timeout_seconds\":3600.000,\"result\":\"aborted\",\"aborted_by\":\"critical_step\"}]}",
  "/runs/06647d88d47310362be46d2e9a84c523/report": "Sequence: ended\nRun: 06647d88d47310362be46d2e9a84c523\nResult: timed out\nTotals: 3 passed, 2 failed, 1 timed out, 2 aborted\nLook at steps: 4, 5, 7\nInstruments: a at address 1, b at address 2\nStarted: 2027-01-07 06:43:09 -10\nEnded: 2027-01-07 06:43:09 -10\n\nStep 1 | a | SETTLE 5,0.1 | passed | sent 2027-01-07 06:43:09 -10, took 0s\nStep 2 | a | *WAI | passed | sent 2027-01-07 06:43:09 -10, took 99ms\nStep 3 | a | MEAS? | passed, reply 5.000, at least 4.900 | sent 2027-01-07 06:43:09 -10, took 100ms\nStep 4 | a | MEAS? | FAILED, reply 5.000, at most 1.000 | sent 2027-01-07 06:43:09 -10, took 100ms\nStep 5 | b | MEAS? | TIMED OUT | sent 2027-01-07 06:43:09 -10, took 50ms\nStep 6 | b | *IDN? | ABORTED after a timeout on this instrument | not sent\nStep 7 | a | FETCH? | FAILED, error -230,\"Data corrupt or stale\" | sent 2027-01-07 06:43:09 -10, took 0s\nStep 8 | a | *RST | ABORTED after critical step 7 | not sent\n"
}
