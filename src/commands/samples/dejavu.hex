# Some letters of DejaVu Sans, and a smiley, drawn 14 pixels high.
size 16x16
0020:0000000000000000000000000000000000000000000000000000000000000000
0041:000000000800140014002200220022007F004100410080800000000000000000
0045:000000007F004000400040007F0040004000400040007F000000000000000000
004F:000000001F00318060C0404040404040404060C031801F000000000000000000
0069:0000400040000000400040004000400040004000400040000000000000000000
00A8:0000280000000000000000000000000000000000000000000000000000000000
00C0:080000000800140014002200220022007F004100410080800000000000000000
00C1:040000000800140014002200220022007F004100410080800000000000000000
00C4:140000000800140014002200220022007F004100410080800000000000000000
00C8:080000007F004000400040007F0040004000400040007F000000000000000000
00C9:080000007F004000400040007F0040004000400040007F000000000000000000
00CB:140000007F004000400040007F0040004000400040007F000000000000000000
00D2:040000001F00318060C0404040404040404060C031801F000000000000000000
00D3:040000001F00318060C0404040404040404060C031801F000000000000000000
00D6:0A0000001F00318060C0404040404040404060C031801F000000000000000000
0391:000000000800140014002200220022007F004100410080800000000000000000
0410:000000000800140014002200220022007F004100410080800000000000000000
1F600:00000FC01030201024C844C840085FF855682D6837D0182007C0000000000000
