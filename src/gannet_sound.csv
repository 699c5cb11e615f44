name,label,flash,eclipse,gap
Gannet Head,Fl.10s42m22M,0.5,,
Three Sisters,Fl(3)15s28m18M,0.5,,2
Cinder Rock,Fl(2)10s9m6M,0.5,,1
Middle Ground,Fl(2+1)R.10s12m5M,0.5,,"1,3"
Tinker's Elbow,Fl(2+1)G.10s8m4M,0.6,,"1,2.8"
Herring Spit,Fl.R.4s5m3M,0.5,,
Widow's Ledge,Fl.G.4s5m3M,0.4,,
Oyster Farm,Fl.Y.2.5s2M,0.3,,
Fairway Buoy,LFl.10s6M,2,,
Chapel Front,Iso.R.4s10m8M,,,
Chapel Rear,Oc.R.4s21m8M,,1,
Lantern Point,Oc(2)WRG.12s17m12-9M,,1,2
Ferry Ramp,Iso.2s6m3M,,,
North Pier,F.R.7m4M,,,
South Pier,F.G.7m4M,,,
North Shoal,Q,,,
East Shoal,Q(3)10s,,,
South Shoal,Q(6)+LFl.15s,,,
West Shoal,VQ(9)10s,,,
