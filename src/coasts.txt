North America: -168,65.6 -164,66.6 -166.5,68.3 -156.5,71.3 -141,69.7 -128,70.3 -115,68 -97,68 -94,71.5 -90,68.5 -82,69.5 -82,66.5 -87,66 -94,61 -94,59 -88,56.5 -82.5,55 -80,51.3 -79,54.5 -76.6,56.5 -78.5,58.8 -78,62.4 -73.5,62.3 -69.6,61 -68,58.3 -64.6,60.3 -61,56 -56,53.3 -56,51.8 -60,50.3 -66.5,50.2 -70,47.5 -65.5,49.2 -64.5,46.2 -60,46 -65.7,43.5 -67,44.8 -70.6,43 -70,41.7 -74,40.6 -76,37 -75.7,35.3 -81.3,31.3 -80.1,26.7 -80.6,25.2 -82.7,27.7 -84,30 -89,30.3 -89.5,29.1 -94,29.6 -97.3,27.8 -97.7,22.3 -95,18.5 -91.2,18.8 -90.3,21 -87,21.5 -88.6,15.9 -83.4,15.3 -83.7,11 -81.5,8.9 -79.3,9.6 -77,8.5 -77.8,7.2 -79.3,8.9 -80.6,7.2 -85.7,10 -87.6,13 -91.5,14 -94.5,16.2 -96.6,15.7 -103.5,18.3 -105.6,20.4 -106,22.8 -114.6,31.6 -109.6,23 -112.1,24.8 -115,27.8 -117.2,32.7 -120.6,34.6 -124.3,40.3 -124,46.3 -124.7,48.4 -128,50.6 -133,56 -137,58.6 -146,60.6 -152,59.2 -164,54.6 -157.6,58.6 -162,58.7 -166,61.5 -161,64.4 -166,64.6
South America: -77.8,7.2 -77,8.5 -75,11 -71.7,12.4 -68,10.6 -62,10.7 -57.5,6.2 -52.5,5.2 -50,1.7 -48,-0.7 -40,-2.9 -35.3,-5.3 -35,-9 -39,-13.3 -39.3,-17.8 -41.9,-22.9 -45,-23.5 -48.5,-25.8 -48.8,-28.6 -54,-34.7 -58.3,-34.3 -56.7,-36.8 -58,-38.4 -62.2,-39 -65,-41 -63.7,-42.6 -67.5,-46 -65.8,-47.5 -69,-51 -65.3,-54.8 -68,-55.6 -74.5,-52.8 -75.5,-47 -73.7,-42 -73.5,-37.2 -71.6,-33 -70.2,-18.5 -76,-14.3 -81.2,-5.5 -80,-2.8 -80.9,-1.5 -77.3,3.8
Africa: -5.9,35.7 -2,35.1 3,36.8 10,37.3 11,36.8 10.2,34 15.3,32.2 19,30.3 21.5,32.9 29,30.9 32.3,31.3 32.4,29.6 37,21.5 39,15.8 43.2,12 44.5,10.4 51.2,11.8 48,4.6 40,-3.2 38.8,-6.4 40.7,-14.8 34.8,-20 35.5,-24 32.8,-25.8 32.4,-28.6 27.5,-33.4 20,-34.8 18.4,-34.2 18.2,-31.7 15.2,-27 14.4,-22.4 11.7,-17.5 13.7,-11 12,-5 8.8,-0.9 9.7,3.5 6,4.3 4.4,6.3 -2,4.8 -7.6,4.4 -13,8 -16.7,12.4 -17.4,14.7 -16.1,18 -17,21 -13,27.8 -9.7,30 -9.3,32.5
Europe: -5.6,36.1 -8.9,37 -9.4,38.8 -8.7,41 -9.2,43.1 -1.7,43.4 -1.2,46 -4.7,48.4 -1.6,48.7 1.5,50.2 1.7,50.9 4,51.8 5,53.2 8.7,53.8 8.2,56.8 10.5,57.6 10,54.5 14,54 21,55 21.5,57.4 24,57.2 23.6,59.2 30,59.9 22.5,60 21.3,62.8 25.3,65 22.3,65.8 17.4,62.2 18.8,59.8 16,56.2 13,55.4 10.7,59.3 7.2,58 5.2,59.2 5.1,62.2 11,65 15,68.7 25.5,71.1 31,70.2 41,67.3 44,68.4 60,69 60,50 48,46 38,47 33.7,44.5 31,46.6 27.8,42.7 29,41.1 23,40.5 24,37.8 22.4,36.5 19.4,40.4 19.4,41.8 13.2,45.7 12.3,44.6 18.4,40 16.7,40.3 16,38 15.5,40.1 11,42.4 9,44.4 6.4,43.1 3.2,43.2 3,41.8 -0.2,39.6 -0.6,37.8 -2.2,36.8
Asia: 60,69 67,69 70,73 80,73.5 88,75.4 104,77.7 113,75.8 113,73.6 128,73 131,71 141,72.8 160,69.7 170,70 180,69 190.2,66.1 187,64.3 181,65.7 178,64.5 179.3,62.4 170.3,60 164,59.8 162,55 156.7,51 155.7,56 163,61.8 155,59.3 143,59.3 135.5,54.7 141.2,53 140.2,48.4 135,43.4 131.5,43 127.5,39.5 129.4,36.9 129,35.1 126.4,34.4 126.6,37.5 124.4,39.9 121.5,40.8 117.7,39 119,37.3 122.5,37.3 119.4,35 121.9,31.5 121.5,28.3 116.5,23 110.3,21 107,21 105.7,19 109,15.2 109,11.5 104.8,8.7 104.8,10.2 100.4,13.5 99.3,10 103.4,4.7 104.2,1.4 101.3,2.9 98.3,8 98.6,12 97.2,17 94.3,16.1 94.3,18.5 91.5,22.6 87,21.4 80.2,15.5 79.8,10.4 77.5,8.1 73.3,16.5 72.7,21 70.4,20.9 66.5,25.4 57.5,25.8 56.6,27.1 52,27.6 50,30.1 48,29.9 51.5,24.1 54,24.2 56.3,26.2 56.8,24.2 59.8,22.4 57.7,19 52,15.6 43.6,12.7 42.6,16.8 39,21.6 35,28 32.4,29.6 32.3,31.3 34.3,31.4 36,36.6 27.5,36.8 26.2,40 29,41.1 35,42 41.6,41.6 38,45 38,47 48,46 60,50
Australia: 142.5,-10.8 145.4,-15 146.3,-18.9 150.8,-22.7 153.6,-28.3 150,-37.5 146.4,-39 140.6,-38 138,-34.5 135.6,-34.8 131.2,-31.5 124,-33 123.5,-34 117.8,-35.1 115,-34.2 115.7,-31.7 113.4,-25.8 114.1,-21.9 121,-19.6 122.3,-17.3 126.5,-13.8 129.5,-15 131,-12.1 136.8,-12.1 135.5,-15 140.6,-17.6
Antarctica: -180,-90 -180,-78 -158,-77.5 -135,-74.5 -102,-73 -76,-72 -67,-67 -57,-63.3 -62,-68 -60,-75 -38,-78 -12,-71.3 30,-69.5 54,-66 73,-69 85,-66.5 135,-66 170,-71.5 164,-77 180,-78 180,-90
the Arctic ice: -180,90 -180,77 -125,76 -125,72 -115,69.5 -97,69.5 -80,73.5 -72,79 -20,80 60,80 110,80 180,77 180,90
Greenland: -44,59.9 -49,61.7 -53.7,66.5 -54.5,71 -58.5,75.4 -68,76 -72,79 -20,80 -19,75 -22,70.3 -32,68.3 -40,65
Baffin Island: -65,62 -72,63.8 -78,64.5 -73,67.5 -78,70 -89,70.5 -80,73.5 -68,70.4 -61.5,66.7
Iceland: -22.6,63.9 -24,65.6 -22.7,66.4 -16,66.5 -13.6,65.1 -18.7,63.4
Svalbard: 16.5,76.6 11,79.6 26,80 21,78
Novaya Zemlya: 52,71.5 56,75.2 68,77 58,74 57,70.6
Great Britain: -5.6,50.1 -3,51.4 -5.1,51.8 -4.5,53.3 -3,53.5 -5,54.8 -6,57.5 -5,58.6 -3,58.6 -1.8,57.5 -2.7,56.1 0.2,53.4 1.7,52.7 1.3,51.1 0.2,50.8
Ireland: -10,51.6 -10,54.2 -7.5,55.3 -5.6,54.5 -6.3,52.2
Sicily: 12.5,38 15.5,38.2 15.1,36.7
Sardinia: 8.5,39 8.2,40.9 9.6,41.1 9.6,39.2
Newfoundland: -59.3,47.7 -55.7,51.5 -55.8,49.8 -53.5,49.3 -53,46.7
Cuba: -84.9,21.9 -82,23.2 -78,22.3 -74.2,20.2 -77.6,19.9 -78.7,21.5 -82,22.4
Hispaniola: -74.4,18.4 -72.9,19.9 -70,19.7 -68.4,18.5 -71.4,17.7
the Falklands: -61,-51.9 -60,-51.3 -57.8,-51.5 -59.3,-52.3
the Azores: -28.8,38.6 -27.2,38.9 -25.2,37.7 -25.8,37.6
the Canaries: -17.9,28.7 -13.5,29.1 -14.3,28.1 -17.9,27.7
Madagascar: 49.3,-12 50.4,-15.5 47.1,-24.9 45,-25.5 43.3,-22.3 44.4,-16.3 47,-15.3
Sri Lanka: 80.1,9.8 81.9,7.3 80.6,5.9 79.8,7.3
Sumatra: 95.3,5.6 97.6,5.2 103.7,0 106,-3.2 105.6,-5.8 102,-3.7 98.8,1.6
Java: 105.4,-6.8 106.3,-6 112.6,-6.9 114.5,-8.7 108.5,-7.8
Borneo: 109,1.3 113,3.1 117,7 119.2,5.2 117.5,3.5 118.8,1 116,-4 110.3,-2.9
Sulawesi: 119.5,-5.6 118.9,-2.8 120.5,1.2 125,1.5 120.4,-0.7 123.3,-0.8 122.7,-4.6 120.6,-3
New Guinea: 131,-1.3 134,-0.8 135.2,-3.3 138,-1.6 145,-4.2 150.6,-10.5 147.5,-10 144.4,-7.6 142.6,-9.3 138,-8.3 138,-5.5 133,-4
Luzon: 120.6,18.5 122.3,18.4 121.7,14.7 124.1,12.8 120.6,13.9 119.8,16.2
Mindanao: 122,7 125.5,9.7 126.6,7.2 125.4,5.6 123.7,7.6
Taiwan: 120.8,22 120.1,23.5 121.6,25.3 121.9,24.6
Japan: 130.6,31 129.7,33.3 133,35.5 136,35.8 139.5,38.6 140,42.6 141.8,45.4 145.6,43.4 141.4,42 142,39.5 140.7,35.4 135.8,33.5 132,33
Sakhalin: 142,46 141.8,53 142.8,54.3 143.5,46.3
Hawaii: -155.7,18.9 -156.1,19.7 -158.3,21.5 -157.9,21.7 -156,20.9 -154.8,19.5
Fiji: 177.3,-18 177.6,-17.4 180.2,-16.1 180.1,-17 178.6,-18.2
New Caledonia: 164,-20.2 165.4,-20.7 167.1,-22.3 165.6,-21.8
Tasmania: 144.7,-40.8 148.2,-40.8 148,-43.2 146,-43.5
New Zealand: 172.7,-34.5 176,-37.6 178.5,-37.7 175.3,-41.6 174.7,-39.9 173.8,-39.3 174.7,-37.5
New Zealand: 172.7,-40.5 174.3,-41.7 171.2,-44.5 169.5,-46.6 166.5,-46 171,-42.5
