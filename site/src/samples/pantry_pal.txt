# Clock times work too.
14:01:52 Imani joined
14:02:00 recording started
14:02:00 Imani speaks
14:02:08 Jonas joined
14:02:09 Keiko joined
14:02:11 Luis joined
14:02:12 Mira joined
14:02:22 Jonas speaks
14:02:26 Keiko speaks
14:02:30 Luis speaks
14:02:34 Mira speaks
14:02:38 Keiko started sharing
14:02:38 Keiko speaks
14:02:55-14:02:56 Luis speaks
14:03:10 Keiko left
14:03:11 Imani speaks
14:03:20 Keiko rejoined
14:03:26 Luis started sharing
14:03:26 Luis speaks
14:03:40-14:03:41 Mira speaks
14:03:52 Keiko speaks
14:04:00 Jonas speaks
14:04:10 Luis stopped sharing
14:04:10 Mira speaks
14:04:14 Imani speaks
14:04:19 Mira speaks
14:04:23 Imani speaks
14:04:40 recording ended
