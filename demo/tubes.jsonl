{"id":"lake","volume_ul":600,"tests":{"nitrate":4.2,"iron":0.15}}
{"id":"farm-drain","volume_ul":260,"tests":{"nitrate":180,"ammonium":1.1}}
{"id":"spring","volume_ul":600,"tests":{"ammonium":0.02,"iron":0.4}}
{"id":"outfall","volume_ul":175.5,"tests":{"phosphate":38},"at":60}
{"id":"well","volume_ul":200,"tests":{"nitrate":9.5,"iron":1.2,"lead":0.01},"at":60}
