date,outcrop,dip,dip direction,note,easting,northing
2026-06-08,Camp Creek,48,116,Grey sandstone with ripple marks,4908,7391
2026-06-08,Camp Creek,50,116,,,
2026-06-08,Camp Creek,46,114,,,
2026-06-08,The Ford,41,100,,4898,7660
2026-06-09,Alder Bank,57,113,Thin shale partings,4759,6997
2026-06-09,Alder Bank,59,116,,,
2026-06-09,Old Adit,48,105,"Quartz veins, so measured all along the wall",4460,7043
2026-06-09,Old Adit,45,110,,,
2026-06-09,Old Adit,49,99,,,
2026-06-09,Old Adit,49,103,,,
2026-06-09,Old Adit,48,109,,,
2026-06-09,Old Adit,52,101,,,
2026-06-10,Lower Falls,37,104,,4547,7400
2026-06-10,Lower Falls,41,106,,,
2026-06-11,Goat Ledge,21,89,Dips are easing uphill,4500,7731
2026-06-11,Goat Ledge,21,89,,,
2026-06-11,The Saddle,16,9,Nearly flat. A hinge?,4088,7554
2026-06-12,Cairn,34,89,,4096,7122
2026-06-12,Cairn,32,81,,,
2026-06-13,Summit Slab,20,43,,3724,7060
2026-06-13,Summit Slab,18,64,,,
2026-06-15,West Scree,46,348,"Over the ridge, the beds dip the other way",3701,7710
2026-06-15,West Scree,47,342,,,
2026-06-15,Raven Crag,61,332,,3420,7849
2026-06-15,Raven Crag,63,329,,,
2026-06-15,Raven Crag,58,329,,,
2026-06-16,Tarn Outlet,32,359,,3650,7347
2026-06-16,Black Gully,66,319,"Steep, with slickensides on the bedding",3590,8251
2026-06-16,Black Gully,63,319,,,
2026-06-17,Old Adit,51,104,"Rain, so stayed near camp",,
2026-06-17,Old Adit,49,110,,,
2026-06-17,Old Adit,48,109,,,
2026-06-18,Juniper Knoll,29,9,,4418,8053
2026-06-18,Juniper Knoll,28,7,,,
2026-06-18,Long Spur,51,333,,4022,8231
2026-06-18,Long Spur,48,327,,,
2026-06-19,Beaver Dam,60,123,,4981,7118
2026-06-19,Beaver Dam,58,120,,,
2026-06-19,Mossy Step,43,342,,4059,7991
2026-06-21,North Col,32,58,Pyrite near the hinge,4748,8129
2026-06-21,North Col,25,56,,,
2026-06-21,Last Bluff,58,329,,3697,8014
2026-06-21,Last Bluff,48,331,,,
