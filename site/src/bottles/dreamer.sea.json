{"name":"Doodles","filled_at":"2027-01-15T12:00:00.000Z","parents":[],"learned":[{"name":"Bruva","lessons":[{"memory":{"drawing":{"strokes":[[{"x":300,"y":200},{"x":300,"y":212},{"x":300,"y":224},{"x":300,"y":236},{"x":300,"y":248},{"x":300,"y":260},{"x":300,"y":272},{"x":300,"y":284},{"x":300,"y":296},{"x":300,"y":308},{"x":300,"y":320},{"x":300,"y":332},{"x":300,"y":344},{"x":300,"y":356},{"x":312,"y":356},{"x":324,"y":356},{"x":336,"y":356},{"x":348,"y":356},{"x":360,"y":356},{"x":372,"y":356},{"x":384,"y":357},{"x":396,"y":357},{"x":408,"y":358},{"x":420,"y":358},{"x":432,"y":359},{"x":444,"y":359},{"x":456,"y":360}]]},"fed_at":"2027-01-15T12:00:00.000Z","bowl_name":"Doodles"},"fragment":{"spine":{"stroke":0,"first":0,"last":26}}},{"memory":{"drawing":{"strokes":[[{"x":250,"y":200},{"x":250,"y":212},{"x":250,"y":224},{"x":250,"y":236},{"x":250,"y":248},{"x":250,"y":260},{"x":250,"y":272},{"x":250,"y":284},{"x":250,"y":296},{"x":250,"y":308},{"x":250,"y":320},{"x":250,"y":332},{"x":250,"y":344},{"x":250,"y":356},{"x":262,"y":356},{"x":274,"y":356},{"x":286,"y":356},{"x":298,"y":356},{"x":310,"y":356},{"x":322,"y":356},{"x":334,"y":357},{"x":346,"y":357},{"x":358,"y":358},{"x":370,"y":358},{"x":382,"y":359},{"x":394,"y":359},{"x":406,"y":360}]]},"fed_at":"2027-01-15T12:00:00.000Z","bowl_name":"Doodles"},"fragment":{"spine":{"stroke":0,"first":0,"last":26}}},{"memory":{"drawing":{"strokes":[[{"x":200,"y":200},{"x":200,"y":212},{"x":200,"y":224},{"x":200,"y":236},{"x":200,"y":248},{"x":200,"y":260},{"x":200,"y":272},{"x":200,"y":284},{"x":200,"y":296},{"x":200,"y":308},{"x":200,"y":320},{"x":200,"y":332},{"x":200,"y":344},{"x":200,"y":356},{"x":212,"y":356},{"x":224,"y":356},{"x":236,"y":356},{"x":248,"y":356},{"x":260,"y":356},{"x":272,"y":356},{"x":284,"y":357},{"x":296,"y":357},{"x":308,"y":358},{"x":320,"y":358},{"x":332,"y":359},{"x":344,"y":359},{"x":356,"y":360}]]},"fed_at":"2027-01-15T12:00:00.000Z","bowl_name":"Doodles"},"fragment":{"spine":{"stroke":0,"first":0,"last":26}}}],"love":200},{"name":"Corath","lessons":[{"memory":{"drawing":{"strokes":[[{"x":300,"y":200},{"x":312,"y":200},{"x":324,"y":200},{"x":336,"y":200},{"x":348,"y":200},{"x":360,"y":200},{"x":372,"y":200},{"x":384,"y":200},{"x":396,"y":200},{"x":408,"y":200},{"x":420,"y":200},{"x":432,"y":200},{"x":444,"y":200},{"x":456,"y":200},{"x":448,"y":209},{"x":440,"y":218},{"x":432,"y":227},{"x":424,"y":236},{"x":416,"y":244},{"x":408,"y":252},{"x":400,"y":260},{"x":392,"y":268},{"x":384,"y":276},{"x":376,"y":284},{"x":368,"y":292},{"x":360,"y":300},{"x":352,"y":308},{"x":344,"y":316},{"x":336,"y":324},{"x":328,"y":332},{"x":320,"y":340},{"x":312,"y":348},{"x":304,"y":356},{"x":316,"y":356},{"x":328,"y":356},{"x":340,"y":356},{"x":352,"y":356},{"x":364,"y":356},{"x":376,"y":356},{"x":388,"y":357},{"x":400,"y":357},{"x":412,"y":358},{"x":424,"y":358},{"x":436,"y":359},{"x":448,"y":359},{"x":460,"y":360}]]},"fed_at":"2027-01-15T12:00:00.000Z","bowl_name":"Doodles"},"fragment":{"spine":{"stroke":0,"first":0,"last":45}}},{"memory":{"drawing":{"strokes":[[{"x":250,"y":200},{"x":262,"y":200},{"x":274,"y":200},{"x":286,"y":200},{"x":298,"y":200},{"x":310,"y":200},{"x":322,"y":200},{"x":334,"y":200},{"x":346,"y":200},{"x":358,"y":200},{"x":370,"y":200},{"x":382,"y":200},{"x":394,"y":200},{"x":406,"y":200},{"x":398,"y":209},{"x":390,"y":218},{"x":382,"y":227},{"x":374,"y":236},{"x":366,"y":244},{"x":358,"y":252},{"x":350,"y":260},{"x":342,"y":268},{"x":334,"y":276},{"x":326,"y":284},{"x":318,"y":292},{"x":310,"y":300},{"x":302,"y":308},{"x":294,"y":316},{"x":286,"y":324},{"x":278,"y":332},{"x":270,"y":340},{"x":262,"y":348},{"x":254,"y":356},{"x":266,"y":356},{"x":278,"y":356},{"x":290,"y":356},{"x":302,"y":356},{"x":314,"y":356},{"x":326,"y":356},{"x":338,"y":357},{"x":350,"y":357},{"x":362,"y":358},{"x":374,"y":358},{"x":386,"y":359},{"x":398,"y":359},{"x":410,"y":360}]]},"fed_at":"2027-01-15T12:00:00.000Z","bowl_name":"Doodles"},"fragment":{"spine":{"stroke":0,"first":0,"last":45}}},{"memory":{"drawing":{"strokes":[[{"x":200,"y":200},{"x":212,"y":200},{"x":224,"y":200},{"x":236,"y":200},{"x":248,"y":200},{"x":260,"y":200},{"x":272,"y":200},{"x":284,"y":200},{"x":296,"y":200},{"x":308,"y":200},{"x":320,"y":200},{"x":332,"y":200},{"x":344,"y":200},{"x":356,"y":200},{"x":348,"y":209},{"x":340,"y":218},{"x":332,"y":227},{"x":324,"y":236},{"x":316,"y":244},{"x":308,"y":252},{"x":300,"y":260},{"x":292,"y":268},{"x":284,"y":276},{"x":276,"y":284},{"x":268,"y":292},{"x":260,"y":300},{"x":252,"y":308},{"x":244,"y":316},{"x":236,"y":324},{"x":228,"y":332},{"x":220,"y":340},{"x":212,"y":348},{"x":204,"y":356},{"x":216,"y":356},{"x":228,"y":356},{"x":240,"y":356},{"x":252,"y":356},{"x":264,"y":356},{"x":276,"y":356},{"x":288,"y":357},{"x":300,"y":357},{"x":312,"y":358},{"x":324,"y":358},{"x":336,"y":359},{"x":348,"y":359},{"x":360,"y":360}]]},"fed_at":"2027-01-15T12:00:00.000Z","bowl_name":"Doodles"},"fragment":{"spine":{"stroke":0,"first":0,"last":45}}}],"love":300}],"memories":[{"drawing":{"strokes":[[{"x":300,"y":200},{"x":312,"y":200},{"x":324,"y":200},{"x":336,"y":200},{"x":348,"y":200},{"x":360,"y":200},{"x":372,"y":200},{"x":384,"y":200},{"x":396,"y":200},{"x":408,"y":200},{"x":420,"y":200},{"x":432,"y":200},{"x":444,"y":200},{"x":456,"y":200},{"x":448,"y":209},{"x":440,"y":218},{"x":432,"y":227},{"x":424,"y":236},{"x":416,"y":244},{"x":408,"y":252},{"x":400,"y":260},{"x":392,"y":268},{"x":384,"y":276},{"x":376,"y":284},{"x":368,"y":292},{"x":360,"y":300},{"x":352,"y":308},{"x":344,"y":316},{"x":336,"y":324},{"x":328,"y":332},{"x":320,"y":340},{"x":312,"y":348},{"x":304,"y":356},{"x":316,"y":356},{"x":328,"y":356},{"x":340,"y":356},{"x":352,"y":356},{"x":364,"y":356},{"x":376,"y":356},{"x":388,"y":357},{"x":400,"y":357},{"x":412,"y":358},{"x":424,"y":358},{"x":436,"y":359},{"x":448,"y":359},{"x":460,"y":360}]]},"fed_at":"2027-01-15T12:00:00.000Z","bowl_name":"Doodles"},{"drawing":{"strokes":[[{"x":250,"y":200},{"x":262,"y":200},{"x":274,"y":200},{"x":286,"y":200},{"x":298,"y":200},{"x":310,"y":200},{"x":322,"y":200},{"x":334,"y":200},{"x":346,"y":200},{"x":358,"y":200},{"x":370,"y":200},{"x":382,"y":200},{"x":394,"y":200},{"x":406,"y":200},{"x":398,"y":209},{"x":390,"y":218},{"x":382,"y":227},{"x":374,"y":236},{"x":366,"y":244},{"x":358,"y":252},{"x":350,"y":260},{"x":342,"y":268},{"x":334,"y":276},{"x":326,"y":284},{"x":318,"y":292},{"x":310,"y":300},{"x":302,"y":308},{"x":294,"y":316},{"x":286,"y":324},{"x":278,"y":332},{"x":270,"y":340},{"x":262,"y":348},{"x":254,"y":356},{"x":266,"y":356},{"x":278,"y":356},{"x":290,"y":356},{"x":302,"y":356},{"x":314,"y":356},{"x":326,"y":356},{"x":338,"y":357},{"x":350,"y":357},{"x":362,"y":358},{"x":374,"y":358},{"x":386,"y":359},{"x":398,"y":359},{"x":410,"y":360}]]},"fed_at":"2027-01-15T12:00:00.000Z","bowl_name":"Doodles"},{"drawing":{"strokes":[[{"x":200,"y":200},{"x":212,"y":200},{"x":224,"y":200},{"x":236,"y":200},{"x":248,"y":200},{"x":260,"y":200},{"x":272,"y":200},{"x":284,"y":200},{"x":296,"y":200},{"x":308,"y":200},{"x":320,"y":200},{"x":332,"y":200},{"x":344,"y":200},{"x":356,"y":200},{"x":348,"y":209},{"x":340,"y":218},{"x":332,"y":227},{"x":324,"y":236},{"x":316,"y":244},{"x":308,"y":252},{"x":300,"y":260},{"x":292,"y":268},{"x":284,"y":276},{"x":276,"y":284},{"x":268,"y":292},{"x":260,"y":300},{"x":252,"y":308},{"x":244,"y":316},{"x":236,"y":324},{"x":228,"y":332},{"x":220,"y":340},{"x":212,"y":348},{"x":204,"y":356},{"x":216,"y":356},{"x":228,"y":356},{"x":240,"y":356},{"x":252,"y":356},{"x":264,"y":356},{"x":276,"y":356},{"x":288,"y":357},{"x":300,"y":357},{"x":312,"y":358},{"x":324,"y":358},{"x":336,"y":359},{"x":348,"y":359},{"x":360,"y":360}]]},"fed_at":"2027-01-15T12:00:00.000Z","bowl_name":"Doodles"},{"drawing":{"strokes":[[{"x":300,"y":200},{"x":300,"y":212},{"x":300,"y":224},{"x":300,"y":236},{"x":300,"y":248},{"x":300,"y":260},{"x":300,"y":272},{"x":300,"y":284},{"x":300,"y":296},{"x":300,"y":308},{"x":300,"y":320},{"x":300,"y":332},{"x":300,"y":344},{"x":300,"y":356},{"x":312,"y":356},{"x":324,"y":356},{"x":336,"y":356},{"x":348,"y":356},{"x":360,"y":356},{"x":372,"y":356},{"x":384,"y":357},{"x":396,"y":357},{"x":408,"y":358},{"x":420,"y":358},{"x":432,"y":359},{"x":444,"y":359},{"x":456,"y":360}]]},"fed_at":"2027-01-15T12:00:00.000Z","bowl_name":"Doodles"},{"drawing":{"strokes":[[{"x":250,"y":200},{"x":250,"y":212},{"x":250,"y":224},{"x":250,"y":236},{"x":250,"y":248},{"x":250,"y":260},{"x":250,"y":272},{"x":250,"y":284},{"x":250,"y":296},{"x":250,"y":308},{"x":250,"y":320},{"x":250,"y":332},{"x":250,"y":344},{"x":250,"y":356},{"x":262,"y":356},{"x":274,"y":356},{"x":286,"y":356},{"x":298,"y":356},{"x":310,"y":356},{"x":322,"y":356},{"x":334,"y":357},{"x":346,"y":357},{"x":358,"y":358},{"x":370,"y":358},{"x":382,"y":359},{"x":394,"y":359},{"x":406,"y":360}]]},"fed_at":"2027-01-15T12:00:00.000Z","bowl_name":"Doodles"},{"drawing":{"strokes":[[{"x":200,"y":200},{"x":200,"y":212},{"x":200,"y":224},{"x":200,"y":236},{"x":200,"y":248},{"x":200,"y":260},{"x":200,"y":272},{"x":200,"y":284},{"x":200,"y":296},{"x":200,"y":308},{"x":200,"y":320},{"x":200,"y":332},{"x":200,"y":344},{"x":200,"y":356},{"x":212,"y":356},{"x":224,"y":356},{"x":236,"y":356},{"x":248,"y":356},{"x":260,"y":356},{"x":272,"y":356},{"x":284,"y":357},{"x":296,"y":357},{"x":308,"y":358},{"x":320,"y":358},{"x":332,"y":359},{"x":344,"y":359},{"x":356,"y":360}]]},"fed_at":"2027-01-15T12:00:00.000Z","bowl_name":"Doodles"}],"dreams":[{"form":"tree","body":4,"limb":3,"trim":2,"seed":8,"dreamed_at":"2027-01-15T12:22:30.000Z"},{"form":"tree","body":4,"limb":2,"trim":3,"seed":7,"dreamed_at":"2027-01-15T12:15:00.000Z"},{"form":"flower","body":4,"limb":3,"trim":3,"seed":6,"dreamed_at":"2027-01-15T12:07:30.000Z"}],"visited_at":"2027-01-15T12:30:00.000Z"}