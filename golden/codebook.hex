44545231590e1f87780a606e4d0001a7010104011101580117017a01000143014a011f016c0110015201e101012901030187
010117014e013d01010c91020152053e010b0102011d01e201013801260144010d01a50102330109053201130151014f012b
011a0142012601000837012f0179010105a9020145016301060111014301580505014b010f0111023d0301017a0112017801
00015301050122011601400119022a01690172010e014201710a01b20101a8020176019601044502a00101b0010113017001
41038501016e01a103011c013301020107018201010c011a010f010d02f202020e011d04d4010136011f0239023d02a30301
0d012601a70101ba0101b40101150167011501b60201d20101230111016d0249011f01b5010123011f014f02a801022e0299
0101220119011d02cc010194010110012d01970101180601015701630144015801da010110014202420151014601c8030150
015b0b5101da020107012f02de0102d903015301910202230310010201b301011402690101019a0101a101016c0114011201
550120013d0138013a012b010d018d020164032301970101dd010175010b0157010a013d423fb1
