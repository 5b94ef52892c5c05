{"name":"Doodles","filled_at":"2027-01-15T12:00:00.000Z","parents":[],"learned":[{"name":"Mith","lessons":[{"memory":{"drawing":{"strokes":[[{"x":570,"y":500},{"x":574,"y":511},{"x":572,"y":523},{"x":566,"y":533},{"x":556,"y":540},{"x":545,"y":545},{"x":533,"y":546},{"x":521,"y":543},{"x":510,"y":538},{"x":500,"y":531},{"x":493,"y":522},{"x":487,"y":512},{"x":483,"y":501},{"x":482,"y":489},{"x":482,"y":477},{"x":485,"y":465},{"x":489,"y":454},{"x":495,"y":444},{"x":503,"y":435},{"x":511,"y":427},{"x":521,"y":421},{"x":532,"y":415},{"x":543,"y":411},{"x":555,"y":409},{"x":567,"y":409},{"x":579,"y":410},{"x":591,"y":413},{"x":602,"y":417},{"x":613,"y":422},{"x":623,"y":429},{"x":632,"y":437},{"x":640,"y":446},{"x":647,"y":455},{"x":653,"y":466},{"x":658,"y":477},{"x":661,"y":489},{"x":664,"y":501},{"x":664,"y":513},{"x":664,"y":525},{"x":662,"y":537},{"x":659,"y":549},{"x":655,"y":560},{"x":650,"y":571},{"x":643,"y":581},{"x":636,"y":591},{"x":628,"y":600},{"x":619,"y":608},{"x":610,"y":615},{"x":600,"y":621},{"x":589,"y":626},{"x":578,"y":631},{"x":566,"y":634},{"x":554,"y":636},{"x":542,"y":637},{"x":530,"y":637},{"x":518,"y":636},{"x":506,"y":634},{"x":494,"y":631},{"x":483,"y":627},{"x":472,"y":622},{"x":461,"y":616},{"x":451,"y":609},{"x":441,"y":602},{"x":433,"y":593},{"x":425,"y":584},{"x":417,"y":575},{"x":411,"y":565},{"x":405,"y":554},{"x":400,"y":543},{"x":396,"y":532},{"x":393,"y":520},{"x":391,"y":508},{"x":390,"y":496},{"x":389,"y":484},{"x":390,"y":472},{"x":392,"y":460},{"x":394,"y":448},{"x":397,"y":436},{"x":401,"y":425},{"x":406,"y":414},{"x":411,"y":403},{"x":418,"y":393},{"x":425,"y":383},{"x":433,"y":374},{"x":441,"y":365},{"x":450,"y":357},{"x":460,"y":350},{"x":470,"y":343},{"x":480,"y":337},{"x":491,"y":332},{"x":502,"y":328},{"x":513,"y":324},{"x":524,"y":320},{"x":536,"y":318},{"x":548,"y":317},{"x":560,"y":316},{"x":572,"y":316},{"x":584,"y":317},{"x":596,"y":319},{"x":608,"y":321},{"x":620,"y":324},{"x":631,"y":329},{"x":642,"y":333},{"x":653,"y":338},{"x":663,"y":344},{"x":673,"y":351},{"x":683,"y":358},{"x":692,"y":366},{"x":701,"y":374},{"x":709,"y":383},{"x":716,"y":393},{"x":723,"y":403},{"x":730,"y":413},{"x":736,"y":424},{"x":741,"y":435},{"x":745,"y":446},{"x":749,"y":457},{"x":752,"y":469},{"x":754,"y":481},{"x":756,"y":493},{"x":757,"y":505},{"x":757,"y":517},{"x":756,"y":529},{"x":755,"y":541},{"x":753,"y":553},{"x":751,"y":565},{"x":747,"y":576},{"x":744,"y":588},{"x":739,"y":599},{"x":734,"y":610},{"x":729,"y":621},{"x":723,"y":631},{"x":716,"y":640},{"x":709,"y":649},{"x":702,"y":658},{"x":694,"y":666},{"x":685,"y":674},{"x":676,"y":681},{"x":667,"y":688},{"x":657,"y":695},{"x":647,"y":701},{"x":636,"y":707},{"x":625,"y":712},{"x":614,"y":716},{"x":603,"y":720},{"x":591,"y":723},{"x":579,"y":726},{"x":567,"y":728},{"x":555,"y":729},{"x":543,"y":730},{"x":531,"y":730},{"x":519,"y":729},{"x":507,"y":728},{"x":495,"y":727},{"x":483,"y":725},{"x":471,"y":722},{"x":460,"y":718},{"x":449,"y":714},{"x":438,"y":709},{"x":427,"y":704},{"x":417,"y":698},{"x":407,"y":692},{"x":397,"y":685},{"x":387,"y":678},{"x":378,"y":670},{"x":369,"y":662},{"x":361,"y":653},{"x":354,"y":644},{"x":346,"y":635},{"x":339,"y":625},{"x":333,"y":615},{"x":327,"y":605},{"x":322,"y":594},{"x":316,"y":583},{"x":311,"y":572},{"x":308,"y":560},{"x":305,"y":548},{"x":302,"y":536},{"x":300,"y":524},{"x":298,"y":512},{"x":297,"y":500},{"x":296,"y":488},{"x":297,"y":476},{"x":297,"y":464},{"x":298,"y":452},{"x":300,"y":440},{"x":303,"y":428},{"x":306,"y":416},{"x":310,"y":405},{"x":313,"y":393},{"x":318,"y":382},{"x":323,"y":371},{"x":328,"y":360},{"x":334,"y":350},{"x":341,"y":340},{"x":348,"y":330},{"x":356,"y":321},{"x":363,"y":312},{"x":371,"y":303},{"x":380,"y":295},{"x":389,"y":287},{"x":398,"y":279},{"x":408,"y":272},{"x":418,"y":266},{"x":428,"y":260},{"x":438,"y":254},{"x":449,"y":249},{"x":460,"y":244},{"x":471,"y":240},{"x":482,"y":236},{"x":494,"y":233},{"x":505,"y":229},{"x":517,"y":227},{"x":529,"y":225},{"x":541,"y":224},{"x":553,"y":223},{"x":565,"y":223},{"x":577,"y":223},{"x":589,"y":224},{"x":601,"y":225},{"x":613,"y":228},{"x":625,"y":230},{"x":637,"y":232},{"x":648,"y":236},{"x":659,"y":240},{"x":670,"y":244},{"x":681,"y":248},{"x":692,"y":254},{"x":703,"y":260},{"x":713,"y":266},{"x":723,"y":272},{"x":733,"y":279},{"x":742,"y":286},{"x":751,"y":294},{"x":760,"y":302},{"x":768,"y":310},{"x":776,"y":319},{"x":784,"y":328},{"x":791,"y":338},{"x":798,"y":347},{"x":805,"y":357},{"x":811,"y":367},{"x":816,"y":378},{"x":822,"y":388},{"x":827,"y":399},{"x":832,"y":410},{"x":836,"y":421},{"x":839,"y":433},{"x":842,"y":445},{"x":845,"y":457},{"x":847,"y":469},{"x":849,"y":481},{"x":850,"y":493}]]},"fed_at":"2027-01-15T12:00:00.000Z","bowl_name":"Doodles"},"fragment":{"spine":{"stroke":0,"first":0,"last":252}}},{"memory":{"drawing":{"strokes":[[{"x":520,"y":500},{"x":524,"y":511},{"x":522,"y":523},{"x":516,"y":533},{"x":506,"y":540},{"x":495,"y":545},{"x":483,"y":546},{"x":471,"y":543},{"x":460,"y":538},{"x":450,"y":531},{"x":443,"y":522},{"x":437,"y":512},{"x":433,"y":501},{"x":432,"y":489},{"x":432,"y":477},{"x":435,"y":465},{"x":439,"y":454},{"x":445,"y":444},{"x":453,"y":435},{"x":461,"y":427},{"x":471,"y":421},{"x":482,"y":415},{"x":493,"y":411},{"x":505,"y":409},{"x":517,"y":409},{"x":529,"y":410},{"x":541,"y":413},{"x":552,"y":417},{"x":563,"y":422},{"x":573,"y":429},{"x":582,"y":437},{"x":590,"y":446},{"x":597,"y":455},{"x":603,"y":466},{"x":608,"y":477},{"x":611,"y":489},{"x":614,"y":501},{"x":614,"y":513},{"x":614,"y":525},{"x":612,"y":537},{"x":609,"y":549},{"x":605,"y":560},{"x":600,"y":571},{"x":593,"y":581},{"x":586,"y":591},{"x":578,"y":600},{"x":569,"y":608},{"x":560,"y":615},{"x":550,"y":621},{"x":539,"y":626},{"x":528,"y":631},{"x":516,"y":634},{"x":504,"y":636},{"x":492,"y":637},{"x":480,"y":637},{"x":468,"y":636},{"x":456,"y":634},{"x":444,"y":631},{"x":433,"y":627},{"x":422,"y":622},{"x":411,"y":616},{"x":401,"y":609},{"x":391,"y":602},{"x":383,"y":593},{"x":375,"y":584},{"x":367,"y":575},{"x":361,"y":565},{"x":355,"y":554},{"x":350,"y":543},{"x":346,"y":532},{"x":343,"y":520},{"x":341,"y":508},{"x":340,"y":496},{"x":339,"y":484},{"x":340,"y":472},{"x":342,"y":460},{"x":344,"y":448},{"x":347,"y":436},{"x":351,"y":425},{"x":356,"y":414},{"x":361,"y":403},{"x":368,"y":393},{"x":375,"y":383},{"x":383,"y":374},{"x":391,"y":365},{"x":400,"y":357},{"x":410,"y":350},{"x":420,"y":343},{"x":430,"y":337},{"x":441,"y":332},{"x":452,"y":328},{"x":463,"y":324},{"x":474,"y":320},{"x":486,"y":318},{"x":498,"y":317},{"x":510,"y":316},{"x":522,"y":316},{"x":534,"y":317},{"x":546,"y":319},{"x":558,"y":321},{"x":570,"y":324},{"x":581,"y":329},{"x":592,"y":333},{"x":603,"y":338},{"x":613,"y":344},{"x":623,"y":351},{"x":633,"y":358},{"x":642,"y":366},{"x":651,"y":374},{"x":659,"y":383},{"x":666,"y":393},{"x":673,"y":403},{"x":680,"y":413},{"x":686,"y":424},{"x":691,"y":435},{"x":695,"y":446},{"x":699,"y":457},{"x":702,"y":469},{"x":704,"y":481},{"x":706,"y":493},{"x":707,"y":505},{"x":707,"y":517},{"x":706,"y":529},{"x":705,"y":541},{"x":703,"y":553},{"x":701,"y":565},{"x":697,"y":576},{"x":694,"y":588},{"x":689,"y":599},{"x":684,"y":610},{"x":679,"y":621},{"x":673,"y":631},{"x":666,"y":640},{"x":659,"y":649},{"x":652,"y":658},{"x":644,"y":666},{"x":635,"y":674},{"x":626,"y":681},{"x":617,"y":688},{"x":607,"y":695},{"x":597,"y":701},{"x":586,"y":707},{"x":575,"y":712},{"x":564,"y":716},{"x":553,"y":720},{"x":541,"y":723},{"x":529,"y":726},{"x":517,"y":728},{"x":505,"y":729},{"x":493,"y":730},{"x":481,"y":730},{"x":469,"y":729},{"x":457,"y":728},{"x":445,"y":727},{"x":433,"y":725},{"x":421,"y":722},{"x":410,"y":718},{"x":399,"y":714},{"x":388,"y":709},{"x":377,"y":704},{"x":367,"y":698},{"x":357,"y":692},{"x":347,"y":685},{"x":337,"y":678},{"x":328,"y":670},{"x":319,"y":662},{"x":311,"y":653},{"x":304,"y":644},{"x":296,"y":635},{"x":289,"y":625},{"x":283,"y":615},{"x":277,"y":605},{"x":272,"y":594},{"x":266,"y":583},{"x":261,"y":572},{"x":258,"y":560},{"x":255,"y":548},{"x":252,"y":536},{"x":250,"y":524},{"x":248,"y":512},{"x":247,"y":500},{"x":246,"y":488},{"x":247,"y":476},{"x":247,"y":464},{"x":248,"y":452},{"x":250,"y":440},{"x":253,"y":428},{"x":256,"y":416},{"x":260,"y":405},{"x":263,"y":393},{"x":268,"y":382},{"x":273,"y":371},{"x":278,"y":360},{"x":284,"y":350},{"x":291,"y":340},{"x":298,"y":330},{"x":306,"y":321},{"x":313,"y":312},{"x":321,"y":303},{"x":330,"y":295},{"x":339,"y":287},{"x":348,"y":279},{"x":358,"y":272},{"x":368,"y":266},{"x":378,"y":260},{"x":388,"y":254},{"x":399,"y":249},{"x":410,"y":244},{"x":421,"y":240},{"x":432,"y":236},{"x":444,"y":233},{"x":455,"y":229},{"x":467,"y":227},{"x":479,"y":225},{"x":491,"y":224},{"x":503,"y":223},{"x":515,"y":223},{"x":527,"y":223},{"x":539,"y":224},{"x":551,"y":225},{"x":563,"y":228},{"x":575,"y":230},{"x":587,"y":232},{"x":598,"y":236},{"x":609,"y":240},{"x":620,"y":244},{"x":631,"y":248},{"x":642,"y":254},{"x":653,"y":260},{"x":663,"y":266},{"x":673,"y":272},{"x":683,"y":279},{"x":692,"y":286},{"x":701,"y":294},{"x":710,"y":302},{"x":718,"y":310},{"x":726,"y":319},{"x":734,"y":328},{"x":741,"y":338},{"x":748,"y":347},{"x":755,"y":357},{"x":761,"y":367},{"x":766,"y":378},{"x":772,"y":388},{"x":777,"y":399},{"x":782,"y":410},{"x":786,"y":421},{"x":789,"y":433},{"x":792,"y":445},{"x":795,"y":457},{"x":797,"y":469},{"x":799,"y":481},{"x":800,"y":493}]]},"fed_at":"2027-01-15T12:00:00.000Z","bowl_name":"Doodles"},"fragment":{"spine":{"stroke":0,"first":0,"last":252}}},{"memory":{"drawing":{"strokes":[[{"x":470,"y":500},{"x":474,"y":511},{"x":472,"y":523},{"x":466,"y":533},{"x":456,"y":540},{"x":445,"y":545},{"x":433,"y":546},{"x":421,"y":543},{"x":410,"y":538},{"x":400,"y":531},{"x":393,"y":522},{"x":387,"y":512},{"x":383,"y":501},{"x":382,"y":489},{"x":382,"y":477},{"x":385,"y":465},{"x":389,"y":454},{"x":395,"y":444},{"x":403,"y":435},{"x":411,"y":427},{"x":421,"y":421},{"x":432,"y":415},{"x":443,"y":411},{"x":455,"y":409},{"x":467,"y":409},{"x":479,"y":410},{"x":491,"y":413},{"x":502,"y":417},{"x":513,"y":422},{"x":523,"y":429},{"x":532,"y":437},{"x":540,"y":446},{"x":547,"y":455},{"x":553,"y":466},{"x":558,"y":477},{"x":561,"y":489},{"x":564,"y":501},{"x":564,"y":513},{"x":564,"y":525},{"x":562,"y":537},{"x":559,"y":549},{"x":555,"y":560},{"x":550,"y":571},{"x":543,"y":581},{"x":536,"y":591},{"x":528,"y":600},{"x":519,"y":608},{"x":510,"y":615},{"x":500,"y":621},{"x":489,"y":626},{"x":478,"y":631},{"x":466,"y":634},{"x":454,"y":636},{"x":442,"y":637},{"x":430,"y":637},{"x":418,"y":636},{"x":406,"y":634},{"x":394,"y":631},{"x":383,"y":627},{"x":372,"y":622},{"x":361,"y":616},{"x":351,"y":609},{"x":341,"y":602},{"x":333,"y":593},{"x":325,"y":584},{"x":317,"y":575},{"x":311,"y":565},{"x":305,"y":554},{"x":300,"y":543},{"x":296,"y":532},{"x":293,"y":520},{"x":291,"y":508},{"x":290,"y":496},{"x":289,"y":484},{"x":290,"y":472},{"x":292,"y":460},{"x":294,"y":448},{"x":297,"y":436},{"x":301,"y":425},{"x":306,"y":414},{"x":311,"y":403},{"x":318,"y":393},{"x":325,"y":383},{"x":333,"y":374},{"x":341,"y":365},{"x":350,"y":357},{"x":360,"y":350},{"x":370,"y":343},{"x":380,"y":337},{"x":391,"y":332},{"x":402,"y":328},{"x":413,"y":324},{"x":424,"y":320},{"x":436,"y":318},{"x":448,"y":317},{"x":460,"y":316},{"x":472,"y":316},{"x":484,"y":317},{"x":496,"y":319},{"x":508,"y":321},{"x":520,"y":324},{"x":531,"y":329},{"x":542,"y":333},{"x":553,"y":338},{"x":563,"y":344},{"x":573,"y":351},{"x":583,"y":358},{"x":592,"y":366},{"x":601,"y":374},{"x":609,"y":383},{"x":616,"y":393},{"x":623,"y":403},{"x":630,"y":413},{"x":636,"y":424},{"x":641,"y":435},{"x":645,"y":446},{"x":649,"y":457},{"x":652,"y":469},{"x":654,"y":481},{"x":656,"y":493},{"x":657,"y":505},{"x":657,"y":517},{"x":656,"y":529},{"x":655,"y":541},{"x":653,"y":553},{"x":651,"y":565},{"x":647,"y":576},{"x":644,"y":588},{"x":639,"y":599},{"x":634,"y":610},{"x":629,"y":621},{"x":623,"y":631},{"x":616,"y":640},{"x":609,"y":649},{"x":602,"y":658},{"x":594,"y":666},{"x":585,"y":674},{"x":576,"y":681},{"x":567,"y":688},{"x":557,"y":695},{"x":547,"y":701},{"x":536,"y":707},{"x":525,"y":712},{"x":514,"y":716},{"x":503,"y":720},{"x":491,"y":723},{"x":479,"y":726},{"x":467,"y":728},{"x":455,"y":729},{"x":443,"y":730},{"x":431,"y":730},{"x":419,"y":729},{"x":407,"y":728},{"x":395,"y":727},{"x":383,"y":725},{"x":371,"y":722},{"x":360,"y":718},{"x":349,"y":714},{"x":338,"y":709},{"x":327,"y":704},{"x":317,"y":698},{"x":307,"y":692},{"x":297,"y":685},{"x":287,"y":678},{"x":278,"y":670},{"x":269,"y":662},{"x":261,"y":653},{"x":254,"y":644},{"x":246,"y":635},{"x":239,"y":625},{"x":233,"y":615},{"x":227,"y":605},{"x":222,"y":594},{"x":216,"y":583},{"x":211,"y":572},{"x":208,"y":560},{"x":205,"y":548},{"x":202,"y":536},{"x":200,"y":524},{"x":198,"y":512},{"x":197,"y":500},{"x":196,"y":488},{"x":197,"y":476},{"x":197,"y":464},{"x":198,"y":452},{"x":200,"y":440},{"x":203,"y":428},{"x":206,"y":416},{"x":210,"y":405},{"x":213,"y":393},{"x":218,"y":382},{"x":223,"y":371},{"x":228,"y":360},{"x":234,"y":350},{"x":241,"y":340},{"x":248,"y":330},{"x":256,"y":321},{"x":263,"y":312},{"x":271,"y":303},{"x":280,"y":295},{"x":289,"y":287},{"x":298,"y":279},{"x":308,"y":272},{"x":318,"y":266},{"x":328,"y":260},{"x":338,"y":254},{"x":349,"y":249},{"x":360,"y":244},{"x":371,"y":240},{"x":382,"y":236},{"x":394,"y":233},{"x":405,"y":229},{"x":417,"y":227},{"x":429,"y":225},{"x":441,"y":224},{"x":453,"y":223},{"x":465,"y":223},{"x":477,"y":223},{"x":489,"y":224},{"x":501,"y":225},{"x":513,"y":228},{"x":525,"y":230},{"x":537,"y":232},{"x":548,"y":236},{"x":559,"y":240},{"x":570,"y":244},{"x":581,"y":248},{"x":592,"y":254},{"x":603,"y":260},{"x":613,"y":266},{"x":623,"y":272},{"x":633,"y":279},{"x":642,"y":286},{"x":651,"y":294},{"x":660,"y":302},{"x":668,"y":310},{"x":676,"y":319},{"x":684,"y":328},{"x":691,"y":338},{"x":698,"y":347},{"x":705,"y":357},{"x":711,"y":367},{"x":716,"y":378},{"x":722,"y":388},{"x":727,"y":399},{"x":732,"y":410},{"x":736,"y":421},{"x":739,"y":433},{"x":742,"y":445},{"x":745,"y":457},{"x":747,"y":469},{"x":749,"y":481},{"x":750,"y":493}]]},"fed_at":"2027-01-15T12:00:00.000Z","bowl_name":"Doodles"},"fragment":{"spine":{"stroke":0,"first":0,"last":252}}}],"love":300}],"memories":[{"drawing":{"strokes":[[{"x":570,"y":500},{"x":574,"y":511},{"x":572,"y":523},{"x":566,"y":533},{"x":556,"y":540},{"x":545,"y":545},{"x":533,"y":546},{"x":521,"y":543},{"x":510,"y":538},{"x":500,"y":531},{"x":493,"y":522},{"x":487,"y":512},{"x":483,"y":501},{"x":482,"y":489},{"x":482,"y":477},{"x":485,"y":465},{"x":489,"y":454},{"x":495,"y":444},{"x":503,"y":435},{"x":511,"y":427},{"x":521,"y":421},{"x":532,"y":415},{"x":543,"y":411},{"x":555,"y":409},{"x":567,"y":409},{"x":579,"y":410},{"x":591,"y":413},{"x":602,"y":417},{"x":613,"y":422},{"x":623,"y":429},{"x":632,"y":437},{"x":640,"y":446},{"x":647,"y":455},{"x":653,"y":466},{"x":658,"y":477},{"x":661,"y":489},{"x":664,"y":501},{"x":664,"y":513},{"x":664,"y":525},{"x":662,"y":537},{"x":659,"y":549},{"x":655,"y":560},{"x":650,"y":571},{"x":643,"y":581},{"x":636,"y":591},{"x":628,"y":600},{"x":619,"y":608},{"x":610,"y":615},{"x":600,"y":621},{"x":589,"y":626},{"x":578,"y":631},{"x":566,"y":634},{"x":554,"y":636},{"x":542,"y":637},{"x":530,"y":637},{"x":518,"y":636},{"x":506,"y":634},{"x":494,"y":631},{"x":483,"y":627},{"x":472,"y":622},{"x":461,"y":616},{"x":451,"y":609},{"x":441,"y":602},{"x":433,"y":593},{"x":425,"y":584},{"x":417,"y":575},{"x":411,"y":565},{"x":405,"y":554},{"x":400,"y":543},{"x":396,"y":532},{"x":393,"y":520},{"x":391,"y":508},{"x":390,"y":496},{"x":389,"y":484},{"x":390,"y":472},{"x":392,"y":460},{"x":394,"y":448},{"x":397,"y":436},{"x":401,"y":425},{"x":406,"y":414},{"x":411,"y":403},{"x":418,"y":393},{"x":425,"y":383},{"x":433,"y":374},{"x":441,"y":365},{"x":450,"y":357},{"x":460,"y":350},{"x":470,"y":343},{"x":480,"y":337},{"x":491,"y":332},{"x":502,"y":328},{"x":513,"y":324},{"x":524,"y":320},{"x":536,"y":318},{"x":548,"y":317},{"x":560,"y":316},{"x":572,"y":316},{"x":584,"y":317},{"x":596,"y":319},{"x":608,"y":321},{"x":620,"y":324},{"x":631,"y":329},{"x":642,"y":333},{"x":653,"y":338},{"x":663,"y":344},{"x":673,"y":351},{"x":683,"y":358},{"x":692,"y":366},{"x":701,"y":374},{"x":709,"y":383},{"x":716,"y":393},{"x":723,"y":403},{"x":730,"y":413},{"x":736,"y":424},{"x":741,"y":435},{"x":745,"y":446},{"x":749,"y":457},{"x":752,"y":469},{"x":754,"y":481},{"x":756,"y":493},{"x":757,"y":505},{"x":757,"y":517},{"x":756,"y":529},{"x":755,"y":541},{"x":753,"y":553},{"x":751,"y":565},{"x":747,"y":576},{"x":744,"y":588},{"x":739,"y":599},{"x":734,"y":610},{"x":729,"y":621},{"x":723,"y":631},{"x":716,"y":640},{"x":709,"y":649},{"x":702,"y":658},{"x":694,"y":666},{"x":685,"y":674},{"x":676,"y":681},{"x":667,"y":688},{"x":657,"y":695},{"x":647,"y":701},{"x":636,"y":707},{"x":625,"y":712},{"x":614,"y":716},{"x":603,"y":720},{"x":591,"y":723},{"x":579,"y":726},{"x":567,"y":728},{"x":555,"y":729},{"x":543,"y":730},{"x":531,"y":730},{"x":519,"y":729},{"x":507,"y":728},{"x":495,"y":727},{"x":483,"y":725},{"x":471,"y":722},{"x":460,"y":718},{"x":449,"y":714},{"x":438,"y":709},{"x":427,"y":704},{"x":417,"y":698},{"x":407,"y":692},{"x":397,"y":685},{"x":387,"y":678},{"x":378,"y":670},{"x":369,"y":662},{"x":361,"y":653},{"x":354,"y":644},{"x":346,"y":635},{"x":339,"y":625},{"x":333,"y":615},{"x":327,"y":605},{"x":322,"y":594},{"x":316,"y":583},{"x":311,"y":572},{"x":308,"y":560},{"x":305,"y":548},{"x":302,"y":536},{"x":300,"y":524},{"x":298,"y":512},{"x":297,"y":500},{"x":296,"y":488},{"x":297,"y":476},{"x":297,"y":464},{"x":298,"y":452},{"x":300,"y":440},{"x":303,"y":428},{"x":306,"y":416},{"x":310,"y":405},{"x":313,"y":393},{"x":318,"y":382},{"x":323,"y":371},{"x":328,"y":360},{"x":334,"y":350},{"x":341,"y":340},{"x":348,"y":330},{"x":356,"y":321},{"x":363,"y":312},{"x":371,"y":303},{"x":380,"y":295},{"x":389,"y":287},{"x":398,"y":279},{"x":408,"y":272},{"x":418,"y":266},{"x":428,"y":260},{"x":438,"y":254},{"x":449,"y":249},{"x":460,"y":244},{"x":471,"y":240},{"x":482,"y":236},{"x":494,"y":233},{"x":505,"y":229},{"x":517,"y":227},{"x":529,"y":225},{"x":541,"y":224},{"x":553,"y":223},{"x":565,"y":223},{"x":577,"y":223},{"x":589,"y":224},{"x":601,"y":225},{"x":613,"y":228},{"x":625,"y":230},{"x":637,"y":232},{"x":648,"y":236},{"x":659,"y":240},{"x":670,"y":244},{"x":681,"y":248},{"x":692,"y":254},{"x":703,"y":260},{"x":713,"y":266},{"x":723,"y":272},{"x":733,"y":279},{"x":742,"y":286},{"x":751,"y":294},{"x":760,"y":302},{"x":768,"y":310},{"x":776,"y":319},{"x":784,"y":328},{"x":791,"y":338},{"x":798,"y":347},{"x":805,"y":357},{"x":811,"y":367},{"x":816,"y":378},{"x":822,"y":388},{"x":827,"y":399},{"x":832,"y":410},{"x":836,"y":421},{"x":839,"y":433},{"x":842,"y":445},{"x":845,"y":457},{"x":847,"y":469},{"x":849,"y":481},{"x":850,"y":493}]]},"fed_at":"2027-01-15T12:00:00.000Z","bowl_name":"Doodles"},{"drawing":{"strokes":[[{"x":520,"y":500},{"x":524,"y":511},{"x":522,"y":523},{"x":516,"y":533},{"x":506,"y":540},{"x":495,"y":545},{"x":483,"y":546},{"x":471,"y":543},{"x":460,"y":538},{"x":450,"y":531},{"x":443,"y":522},{"x":437,"y":512},{"x":433,"y":501},{"x":432,"y":489},{"x":432,"y":477},{"x":435,"y":465},{"x":439,"y":454},{"x":445,"y":444},{"x":453,"y":435},{"x":461,"y":427},{"x":471,"y":421},{"x":482,"y":415},{"x":493,"y":411},{"x":505,"y":409},{"x":517,"y":409},{"x":529,"y":410},{"x":541,"y":413},{"x":552,"y":417},{"x":563,"y":422},{"x":573,"y":429},{"x":582,"y":437},{"x":590,"y":446},{"x":597,"y":455},{"x":603,"y":466},{"x":608,"y":477},{"x":611,"y":489},{"x":614,"y":501},{"x":614,"y":513},{"x":614,"y":525},{"x":612,"y":537},{"x":609,"y":549},{"x":605,"y":560},{"x":600,"y":571},{"x":593,"y":581},{"x":586,"y":591},{"x":578,"y":600},{"x":569,"y":608},{"x":560,"y":615},{"x":550,"y":621},{"x":539,"y":626},{"x":528,"y":631},{"x":516,"y":634},{"x":504,"y":636},{"x":492,"y":637},{"x":480,"y":637},{"x":468,"y":636},{"x":456,"y":634},{"x":444,"y":631},{"x":433,"y":627},{"x":422,"y":622},{"x":411,"y":616},{"x":401,"y":609},{"x":391,"y":602},{"x":383,"y":593},{"x":375,"y":584},{"x":367,"y":575},{"x":361,"y":565},{"x":355,"y":554},{"x":350,"y":543},{"x":346,"y":532},{"x":343,"y":520},{"x":341,"y":508},{"x":340,"y":496},{"x":339,"y":484},{"x":340,"y":472},{"x":342,"y":460},{"x":344,"y":448},{"x":347,"y":436},{"x":351,"y":425},{"x":356,"y":414},{"x":361,"y":403},{"x":368,"y":393},{"x":375,"y":383},{"x":383,"y":374},{"x":391,"y":365},{"x":400,"y":357},{"x":410,"y":350},{"x":420,"y":343},{"x":430,"y":337},{"x":441,"y":332},{"x":452,"y":328},{"x":463,"y":324},{"x":474,"y":320},{"x":486,"y":318},{"x":498,"y":317},{"x":510,"y":316},{"x":522,"y":316},{"x":534,"y":317},{"x":546,"y":319},{"x":558,"y":321},{"x":570,"y":324},{"x":581,"y":329},{"x":592,"y":333},{"x":603,"y":338},{"x":613,"y":344},{"x":623,"y":351},{"x":633,"y":358},{"x":642,"y":366},{"x":651,"y":374},{"x":659,"y":383},{"x":666,"y":393},{"x":673,"y":403},{"x":680,"y":413},{"x":686,"y":424},{"x":691,"y":435},{"x":695,"y":446},{"x":699,"y":457},{"x":702,"y":469},{"x":704,"y":481},{"x":706,"y":493},{"x":707,"y":505},{"x":707,"y":517},{"x":706,"y":529},{"x":705,"y":541},{"x":703,"y":553},{"x":701,"y":565},{"x":697,"y":576},{"x":694,"y":588},{"x":689,"y":599},{"x":684,"y":610},{"x":679,"y":621},{"x":673,"y":631},{"x":666,"y":640},{"x":659,"y":649},{"x":652,"y":658},{"x":644,"y":666},{"x":635,"y":674},{"x":626,"y":681},{"x":617,"y":688},{"x":607,"y":695},{"x":597,"y":701},{"x":586,"y":707},{"x":575,"y":712},{"x":564,"y":716},{"x":553,"y":720},{"x":541,"y":723},{"x":529,"y":726},{"x":517,"y":728},{"x":505,"y":729},{"x":493,"y":730},{"x":481,"y":730},{"x":469,"y":729},{"x":457,"y":728},{"x":445,"y":727},{"x":433,"y":725},{"x":421,"y":722},{"x":410,"y":718},{"x":399,"y":714},{"x":388,"y":709},{"x":377,"y":704},{"x":367,"y":698},{"x":357,"y":692},{"x":347,"y":685},{"x":337,"y":678},{"x":328,"y":670},{"x":319,"y":662},{"x":311,"y":653},{"x":304,"y":644},{"x":296,"y":635},{"x":289,"y":625},{"x":283,"y":615},{"x":277,"y":605},{"x":272,"y":594},{"x":266,"y":583},{"x":261,"y":572},{"x":258,"y":560},{"x":255,"y":548},{"x":252,"y":536},{"x":250,"y":524},{"x":248,"y":512},{"x":247,"y":500},{"x":246,"y":488},{"x":247,"y":476},{"x":247,"y":464},{"x":248,"y":452},{"x":250,"y":440},{"x":253,"y":428},{"x":256,"y":416},{"x":260,"y":405},{"x":263,"y":393},{"x":268,"y":382},{"x":273,"y":371},{"x":278,"y":360},{"x":284,"y":350},{"x":291,"y":340},{"x":298,"y":330},{"x":306,"y":321},{"x":313,"y":312},{"x":321,"y":303},{"x":330,"y":295},{"x":339,"y":287},{"x":348,"y":279},{"x":358,"y":272},{"x":368,"y":266},{"x":378,"y":260},{"x":388,"y":254},{"x":399,"y":249},{"x":410,"y":244},{"x":421,"y":240},{"x":432,"y":236},{"x":444,"y":233},{"x":455,"y":229},{"x":467,"y":227},{"x":479,"y":225},{"x":491,"y":224},{"x":503,"y":223},{"x":515,"y":223},{"x":527,"y":223},{"x":539,"y":224},{"x":551,"y":225},{"x":563,"y":228},{"x":575,"y":230},{"x":587,"y":232},{"x":598,"y":236},{"x":609,"y":240},{"x":620,"y":244},{"x":631,"y":248},{"x":642,"y":254},{"x":653,"y":260},{"x":663,"y":266},{"x":673,"y":272},{"x":683,"y":279},{"x":692,"y":286},{"x":701,"y":294},{"x":710,"y":302},{"x":718,"y":310},{"x":726,"y":319},{"x":734,"y":328},{"x":741,"y":338},{"x":748,"y":347},{"x":755,"y":357},{"x":761,"y":367},{"x":766,"y":378},{"x":772,"y":388},{"x":777,"y":399},{"x":782,"y":410},{"x":786,"y":421},{"x":789,"y":433},{"x":792,"y":445},{"x":795,"y":457},{"x":797,"y":469},{"x":799,"y":481},{"x":800,"y":493}]]},"fed_at":"2027-01-15T12:00:00.000Z","bowl_name":"Doodles"},{"drawing":{"strokes":[[{"x":470,"y":500},{"x":474,"y":511},{"x":472,"y":523},{"x":466,"y":533},{"x":456,"y":540},{"x":445,"y":545},{"x":433,"y":546},{"x":421,"y":543},{"x":410,"y":538},{"x":400,"y":531},{"x":393,"y":522},{"x":387,"y":512},{"x":383,"y":501},{"x":382,"y":489},{"x":382,"y":477},{"x":385,"y":465},{"x":389,"y":454},{"x":395,"y":444},{"x":403,"y":435},{"x":411,"y":427},{"x":421,"y":421},{"x":432,"y":415},{"x":443,"y":411},{"x":455,"y":409},{"x":467,"y":409},{"x":479,"y":410},{"x":491,"y":413},{"x":502,"y":417},{"x":513,"y":422},{"x":523,"y":429},{"x":532,"y":437},{"x":540,"y":446},{"x":547,"y":455},{"x":553,"y":466},{"x":558,"y":477},{"x":561,"y":489},{"x":564,"y":501},{"x":564,"y":513},{"x":564,"y":525},{"x":562,"y":537},{"x":559,"y":549},{"x":555,"y":560},{"x":550,"y":571},{"x":543,"y":581},{"x":536,"y":591},{"x":528,"y":600},{"x":519,"y":608},{"x":510,"y":615},{"x":500,"y":621},{"x":489,"y":626},{"x":478,"y":631},{"x":466,"y":634},{"x":454,"y":636},{"x":442,"y":637},{"x":430,"y":637},{"x":418,"y":636},{"x":406,"y":634},{"x":394,"y":631},{"x":383,"y":627},{"x":372,"y":622},{"x":361,"y":616},{"x":351,"y":609},{"x":341,"y":602},{"x":333,"y":593},{"x":325,"y":584},{"x":317,"y":575},{"x":311,"y":565},{"x":305,"y":554},{"x":300,"y":543},{"x":296,"y":532},{"x":293,"y":520},{"x":291,"y":508},{"x":290,"y":496},{"x":289,"y":484},{"x":290,"y":472},{"x":292,"y":460},{"x":294,"y":448},{"x":297,"y":436},{"x":301,"y":425},{"x":306,"y":414},{"x":311,"y":403},{"x":318,"y":393},{"x":325,"y":383},{"x":333,"y":374},{"x":341,"y":365},{"x":350,"y":357},{"x":360,"y":350},{"x":370,"y":343},{"x":380,"y":337},{"x":391,"y":332},{"x":402,"y":328},{"x":413,"y":324},{"x":424,"y":320},{"x":436,"y":318},{"x":448,"y":317},{"x":460,"y":316},{"x":472,"y":316},{"x":484,"y":317},{"x":496,"y":319},{"x":508,"y":321},{"x":520,"y":324},{"x":531,"y":329},{"x":542,"y":333},{"x":553,"y":338},{"x":563,"y":344},{"x":573,"y":351},{"x":583,"y":358},{"x":592,"y":366},{"x":601,"y":374},{"x":609,"y":383},{"x":616,"y":393},{"x":623,"y":403},{"x":630,"y":413},{"x":636,"y":424},{"x":641,"y":435},{"x":645,"y":446},{"x":649,"y":457},{"x":652,"y":469},{"x":654,"y":481},{"x":656,"y":493},{"x":657,"y":505},{"x":657,"y":517},{"x":656,"y":529},{"x":655,"y":541},{"x":653,"y":553},{"x":651,"y":565},{"x":647,"y":576},{"x":644,"y":588},{"x":639,"y":599},{"x":634,"y":610},{"x":629,"y":621},{"x":623,"y":631},{"x":616,"y":640},{"x":609,"y":649},{"x":602,"y":658},{"x":594,"y":666},{"x":585,"y":674},{"x":576,"y":681},{"x":567,"y":688},{"x":557,"y":695},{"x":547,"y":701},{"x":536,"y":707},{"x":525,"y":712},{"x":514,"y":716},{"x":503,"y":720},{"x":491,"y":723},{"x":479,"y":726},{"x":467,"y":728},{"x":455,"y":729},{"x":443,"y":730},{"x":431,"y":730},{"x":419,"y":729},{"x":407,"y":728},{"x":395,"y":727},{"x":383,"y":725},{"x":371,"y":722},{"x":360,"y":718},{"x":349,"y":714},{"x":338,"y":709},{"x":327,"y":704},{"x":317,"y":698},{"x":307,"y":692},{"x":297,"y":685},{"x":287,"y":678},{"x":278,"y":670},{"x":269,"y":662},{"x":261,"y":653},{"x":254,"y":644},{"x":246,"y":635},{"x":239,"y":625},{"x":233,"y":615},{"x":227,"y":605},{"x":222,"y":594},{"x":216,"y":583},{"x":211,"y":572},{"x":208,"y":560},{"x":205,"y":548},{"x":202,"y":536},{"x":200,"y":524},{"x":198,"y":512},{"x":197,"y":500},{"x":196,"y":488},{"x":197,"y":476},{"x":197,"y":464},{"x":198,"y":452},{"x":200,"y":440},{"x":203,"y":428},{"x":206,"y":416},{"x":210,"y":405},{"x":213,"y":393},{"x":218,"y":382},{"x":223,"y":371},{"x":228,"y":360},{"x":234,"y":350},{"x":241,"y":340},{"x":248,"y":330},{"x":256,"y":321},{"x":263,"y":312},{"x":271,"y":303},{"x":280,"y":295},{"x":289,"y":287},{"x":298,"y":279},{"x":308,"y":272},{"x":318,"y":266},{"x":328,"y":260},{"x":338,"y":254},{"x":349,"y":249},{"x":360,"y":244},{"x":371,"y":240},{"x":382,"y":236},{"x":394,"y":233},{"x":405,"y":229},{"x":417,"y":227},{"x":429,"y":225},{"x":441,"y":224},{"x":453,"y":223},{"x":465,"y":223},{"x":477,"y":223},{"x":489,"y":224},{"x":501,"y":225},{"x":513,"y":228},{"x":525,"y":230},{"x":537,"y":232},{"x":548,"y":236},{"x":559,"y":240},{"x":570,"y":244},{"x":581,"y":248},{"x":592,"y":254},{"x":603,"y":260},{"x":613,"y":266},{"x":623,"y":272},{"x":633,"y":279},{"x":642,"y":286},{"x":651,"y":294},{"x":660,"y":302},{"x":668,"y":310},{"x":676,"y":319},{"x":684,"y":328},{"x":691,"y":338},{"x":698,"y":347},{"x":705,"y":357},{"x":711,"y":367},{"x":716,"y":378},{"x":722,"y":388},{"x":727,"y":399},{"x":732,"y":410},{"x":736,"y":421},{"x":739,"y":433},{"x":742,"y":445},{"x":745,"y":457},{"x":747,"y":469},{"x":749,"y":481},{"x":750,"y":493}]]},"fed_at":"2027-01-15T12:00:00.000Z","bowl_name":"Doodles"}],"dreams":[],"visited_at":"2027-01-15T12:00:00.000Z"}