Americas: -140 70, -128 70, -115 68, -108 68, -97 68, -95 72, -90 69, -85 69.5, -82 69, -81.5 67, -86 66, -88 64, -93 62, -94.5 59, -92.5 57, -88 56.3, -85 55.2, -82.3 55, -82 53, -79.8 51.2, -78.8 52.5, -79.5 54.6, -76.6 56.3, -77 58, -78.6 58.8, -77.5 60, -78 62.3, -74 62.3, -70 61, -69.5 59, -67.6 58.2, -65.5 59.3, -64.5 60.3, -61.5 57, -60 55.4, -57.3 54.5, -55.8 53, -56 52.3, -58.5 51.4, -60 50.2, -66.4 50.2, -68.5 49, -70.8 47, -68 48.4, -65 49.2, -64.2 48.6, -65.3 47.8, -64.5 46.2, -61.5 45.8, -60.5 47, -59.8 46, -61 45.2, -64 44.5, -65.6 43.5, -66.1 44.3, -64.5 45.4, -67 45, -70 43.7, -70.8 42.5, -70 41.7, -73 41, -74 40.5, -74.9 39, -76 37, -75.6 35.4, -78 33.9, -80.9 32, -81.4 30.5, -80.1 27, -80.3 25.3, -81.1 25.2, -82.7 27.7, -82.8 29.1, -84 30.1, -85.2 29.7, -86.5 30.4, -89.3 30.2, -89.3 29.1, -91.5 29.4, -94 29.7, -97.2 27.8, -97.3 25.5, -97.8 22.4, -96 19, -94.5 18.2, -91 18.8, -90.3 21, -87 21.5, -87.6 19, -88.8 15.9, -85 16, -83.2 15, -83.7 11, -81.6 8.9, -79.3 9.6, -76.9 8.3, -75 11, -71.7 12.4, -71.4 11, -70 12, -68.2 10.6, -65 10.1, -62 10.7, -60.8 8.7, -58.5 7, -57 6, -54 5.8, -51.4 4.3, -50 1.7, -50.3 0.2, -48 -0.7, -44.8 -1.5, -44.2 -2.6, -40 -2.8, -37 -4.9, -35.3 -5.3, -34.8 -7.8, -36.5 -10.5, -38.8 -13, -39.2 -17.7, -41 -22, -45 -23.7, -48.5 -26, -49 -29, -58 -40, -74 -40, -71.5 -31, -70.3 -18.4, -76 -14, -79 -8, -81.2 -5.5, -80 -3, -80.9 -1.5, -78.8 1.5, -77.3 4, -78 7.3, -79.3 8.6, -80.5 7.3, -83.5 8.5, -85.7 10, -87.5 13, -91.5 14, -94.5 16.2, -96.5 15.7, -103.5 18.3, -105.6 20.3, -105.5 22.3, -112 29, -114.7 31.5, -113 28.5, -109.5 23.2, -112 24.8, -114.8 27.8, -117.3 33, -120.6 34.6, -124.3 40.3, -124 47, -140 60
Baffin: -90 73, -80 73.6, -72 71.5, -67 69.5, -68 68.3, -61.5 66.6, -63.7 65, -67.5 66.2, -64.7 63, -68 63.5, -66 62, -72 63.7, -78 64.5, -73.7 65.5, -72.6 67.5, -78 70, -88 70.4
Southampton: -85.7 65.6, -80.3 63.8, -83.2 64, -85.6 63.1, -86.8 63.7
Greenland: -43.8 59.9, -42.6 61.5, -40.6 63.6, -39.8 65.3, -35 66.2, -32 68.1, -26 68.8, -22.2 70.1, -22 73, -18.5 77, -15 84, -60 84, -72 78, -68 76, -59 75.6, -55.5 72, -54.5 70.5, -51 69.6, -53.7 67.2, -52 64.2, -49.6 62, -48.2 60.9, -45.8 60.4
Iceland: -22.6 63.9, -18.7 63.4, -15 64.3, -13.6 65.1, -14.8 66.3, -18 66.1, -20.3 66, -21.2 65.4, -22.6 66.4, -24.3 65.6, -22.2 65.3, -23.9 64.8, -22 64.5
Newfoundland: -59.3 47.7, -58.3 49.1, -56.8 51, -55.5 51.5, -56.5 49.8, -53.5 49.3, -53.7 48.3, -52.7 47.6, -53.1 46.7, -54.2 47.3, -55.6 46.9, -56 47.6
Cuba: -84.9 21.9, -83 23, -80.5 23.1, -77.5 21.8, -74.2 20.2, -77.7 19.8, -77.5 20.5, -79 21.4, -82 22.2
Hispaniola: -74.4 18.5, -72.5 18.6, -73.2 19.9, -70 19.7, -68.4 18.5, -70.6 18.3, -71.4 17.7, -72 18.1
Puerto Rico: -67.2 18.5, -65.6 18.4, -65.9 17.7, -67.2 17.7
Jamaica: -78.3 18.4, -76.9 18.5, -76.2 17.9, -77.3 17.7
Britain: -5.7 50.1, -3.6 50.2, -3 50.7, 0.3 50.8, 1.2 51.3, 0.7 51.6, 1.7 52.7, 0.2 53, -0.2 54.1, -1.4 54.9, -2.6 56.1, -1.8 57.6, -4 57.6, -3.1 58.6, -5 58.6, -6.1 56.7, -4.9 55.7, -4.7 54.7, -3.3 54.8, -3 53.5, -4.6 53.3, -4.1 52.5, -5.2 51.8, -3 51.4, -4.3 51.1
Ireland: -10 51.6, -6.4 52.2, -6.1 53.8, -5.7 54.5, -6.4 55.2, -8.2 55.1, -8.5 54.3, -10 54.2, -9.9 53.4, -9.1 53.1, -10.3 52.2
Eurasia: -5.6 36.2, -6.6 37.1, -8.9 37, -8.8 38.3, -9.5 38.8, -8.7 41, -9.2 43, -7.8 43.7, -1.8 43.4, -1.1 45.9, -2.4 47.3, -4.7 48, -4.5 48.7, -1.6 48.7, -1.8 49.6, 0 49.4, 1.5 50, 2 50.8, 3.8 51.5, 4.9 53, 8.7 53.7, 8.2 56.7, 10.5 57.6, 10.7 56.3, 9.7 55, 11 54, 14 54, 18 54.8, 21 55, 21.3 57.3, 24.3 57.3, 23.5 59.2, 29.5 60, 22.5 60, 21.2 62.8, 25.3 65, 22.3 65.8, 17.5 62.3, 17.2 60.8, 18.9 59.9, 16.7 58.4, 16 56.2, 13 55.4, 10.7 59.4, 7.5 58, 5.5 58.8, 5 62, 10 64.3, 14 68, 19 70, 26 71, 50 67, 50 15, 43 14, 35 28, 34.3 31.3, 36 36.7, 30.5 36.5, 27.3 36.8, 26.2 40.7, 23 40.3, 24 38, 22.5 36.6, 19.4 40.3, 19.4 41.9, 13.5 45.7, 12.3 45, 14 42.5, 18.5 40.1, 16.7 40.3, 17 39, 15.8 38, 15.7 40, 11 42.4, 8.9 44.4, 6.3 43.1, 3.3 43.3, 3.1 41.9, 0.8 40.9, -0.3 39.4, 0.1 38.7, -2.1 36.8, -4.4 36.7
Sicily: 12.5 38, 15.4 38.2, 15.1 36.7
Sardinia: 8.2 41, 9.6 41.1, 9.6 39.2, 8.4 39
Corsica: 8.6 42.4, 9.5 43, 9.3 41.5
Africa: -5.8 35.6, -2 35.1, 1.3 36.5, 10 37.3, 11 36.8, 10.2 34, 15.3 32.3, 19 30.3, 20.5 32.6, 23 32.6, 29 30.9, 33 31.3, 37 21, 43 12, 50 11, 39 -5, 40.7 -15, 28 -33, 18.3 -34, 14.5 -23, 11.8 -17.5, 13.7 -11.5, 12 -5, 8.8 -0.8, 9.8 3, 8.5 4.6, 6 4.3, 4.5 6.3, 1.5 6.2, -2 4.8, -4 5.2, -7.6 4.4, -12.5 7.3, -13.6 9.6, -16.7 12.4, -16.8 14, -17.5 14.7, -16.5 16, -16.1 18.3, -17 21, -14.6 26, -13 27.8, -10.2 29.3, -9.7 31.6, -8.5 33.3, -6.8 34.1
Bermuda: -64.8 32.3
São Miguel: -26.3 37.6
Terceira: -27.6 38.9
Pico: -28.9 38.4
Flores: -31.2 39.4
Madeira: -16.6 32.7
Gran Canaria: -15.6 27.9
Tenerife: -16.9 28.4
La Palma: -18.1 28.8
Lanzarote: -13.8 29
Santiago: -24 14.8
Boa Vista: -22.9 15.7
Santo Antão: -25 16.3
Andros: -78 24.1
Abaco: -77.4 27.1
Inagua: -73.4 21.3
Guadeloupe: -61.6 16.2
Martinique: -61 14.6
Grenada: -61.6 12.4
Faroes: -7 62.1
Shetland: -1.3 60.4
Lewis: -6.9 58
Mallorca: 3 39.6
