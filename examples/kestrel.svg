<svg xmlns='http://www.w3.org/2000/svg' width='948' height='2614' viewBox='0 0 948 2614'>
<title>Reaching the shutter blades</title>
<style>
text { font-family: Helvetica, Arial, "Liberation Sans", sans-serif; fill: #23272e }
.title { font-size: 28px; font-weight: bold }
.heading { font-size: 20px; font-weight: bold }
.name { font-size: 15px; font-weight: bold }
.plain { font-size: 13px }
.detail { font-size: 12px; fill: #555c66 }
.remark { font-size: 12px; font-style: italic; fill: #9a3b14 }
.number { font-size: 12px; font-weight: bold; text-anchor: middle }
.reversed { fill: #fff }
.fork text { fill: currentColor; font-weight: bold }
.paper { fill: #fffdf8 }
.spine { fill: none; stroke: currentColor; stroke-width: 6; stroke-linecap: round }
.branch { fill: none; stroke: currentColor; stroke-width: 2; stroke-linecap: round }
.ring { fill: #fffdf8; stroke: currentColor; stroke-width: 2.5 }
.solid { fill: currentColor }
.card { fill: #e3f2ee; stroke: #1f7a68; stroke-width: 1.5 }
.middle { text-anchor: middle }
.tray { fill: #ddd6c6; stroke: #b9b09a }
.compartment { fill: #fffdf8; stroke: #a87410; stroke-width: 1.5 }
.leader { stroke: #a87410; stroke-width: 1.5; stroke-dasharray: 1 5; stroke-linecap: round }
.metal { fill: #e6c274; stroke: #6b4a08 }
.thread { stroke: #6b4a08 }
.hole { fill: #fffdf8; stroke: #6b4a08 }
.shaded { fill: #f4efe3 }
.picture { fill: #fff; stroke: #23272e; stroke-width: 1.5; stroke-linejoin: round }
.glass { fill: #a9cbe8 }
.tick { fill: #fff; stroke: #555c66; stroke-width: 1.2 }
.black { color: #23272e }
.blue { color: #2563b0 }
.purple { color: #8347ad }
.pink { color: #b0357a }
.brass { color: #a87410 }
.green { color: #1f7a68 }
.red { color: #c8321e }
</style>
<rect class='paper' width='948' height='2614'/>
<text class='plain' x='28' y='41'>Kestrel 35 rangefinder</text>
<text class='title' x='28' y='73'>Reaching the shutter blades</text>
<text class='plain' x='28' y='92'>25 steps, 18 screws, 4 turns (no order of these steps has fewer)</text>
<rect class='shaded' y='120' width='948' height='291'/>
<g class='picture' transform='translate(28 132)'><path d='M9 8V4h9v4M52 8V3h10v5'/><rect x='1' y='8' width='68' height='35' rx='5'/><rect x='7' y='21' width='56' height='17' rx='2'/><rect class='glass' x='8' y='12' width='9' height='6'/></g>
<text class='name' x='28' y='197'>back faces up</text>
<text class='detail' x='28' y='213'>Set down the body</text>
<rect class='paper' y='411' width='948' height='517'/>
<g class='picture' transform='translate(28 423)'><path d='M23 22v19h24V22M23 34h24'/><rect x='1' y='2' width='68' height='22' rx='8'/><circle cx='13' cy='13' r='6'/><circle cx='57' cy='13' r='6'/><rect x='29' y='8' width='12' height='10'/></g>
<text class='name' x='28' y='488'>top faces up</text>
<text class='detail' x='28' y='504'>Turn 1: the body</text>
<text class='remark' x='28' y='520'>Loose, and may fall:</text>
<text class='remark' x='28' y='536'>top cover.</text>
<rect class='shaded' y='928' width='948' height='250'/>
<g class='picture' transform='translate(28 940)'><path d='M23 22V3h24v19M23 10h24'/><rect x='1' y='20' width='68' height='22' rx='8'/><circle class='glass' cx='35' cy='31' r='3'/><circle cx='13' cy='31' r='5'/></g>
<text class='name' x='28' y='1005'>bottom faces up</text>
<text class='detail' x='28' y='1021'>Turn 2: the body</text>
<rect class='paper' y='1178' width='948' height='201'/>
<g class='picture' transform='translate(28 1190)'><path d='M8 8V3h10v5M52 8V4h9v4'/><rect x='1' y='8' width='68' height='35' rx='5'/><circle cx='35' cy='27' r='12'/><circle class='glass' cx='35' cy='27' r='7'/><rect class='glass' x='53' y='13' width='10' height='7'/></g>
<text class='name' x='28' y='1255'>front faces up</text>
<text class='detail' x='28' y='1271'>Turn 3: the body</text>
<rect class='shaded' y='1379' width='948' height='129'/>
<g class='picture' transform='translate(28 1391)'><rect x='6' y='6' width='44' height='36' rx='5'/><rect x='1' y='1' width='44' height='36' rx='5'/><circle cx='23' cy='19' r='9' stroke-width='5' stroke-dasharray='3.5 3.57'/><circle cx='23' cy='19' r='7'/><circle cx='23' cy='19' r='2'/></g>
<text class='name' x='28' y='1456'>back faces up</text>
<text class='detail' x='28' y='1472'>Set down the lens</text>
<text class='detail' x='28' y='1488'>board</text>
<rect class='paper' y='1508' width='948' height='139'/>
<g class='picture' transform='translate(28 1520)'><rect x='6' y='6' width='44' height='36' rx='5'/><rect x='1' y='1' width='44' height='36' rx='5'/><circle cx='23' cy='19' r='9' stroke-width='5' stroke-dasharray='3.5 3.57'/><circle cx='23' cy='19' r='7'/><circle cx='23' cy='19' r='2'/></g>
<text class='name' x='28' y='1585'>front faces up</text>
<text class='detail' x='28' y='1601'>Turn 4: the lens board</text>
<text class='remark' x='28' y='1617'>Loose, and may fall:</text>
<text class='remark' x='28' y='1633'>shutter.</text>
<rect class='shaded' y='1647' width='948' height='388'/>
<g class='picture' transform='translate(28 1659)'><rect x='6' y='6' width='44' height='36' rx='5'/><rect x='1' y='1' width='44' height='36' rx='5'/><circle cx='23' cy='19' r='9' stroke-width='5' stroke-dasharray='3.5 3.57'/><circle cx='23' cy='19' r='7'/><circle cx='23' cy='19' r='2'/></g>
<text class='name' x='28' y='1724'>front faces up</text>
<text class='detail' x='28' y='1740'>Set down the shutter</text>

<path class='spine black' d='M200 132V157'/>
<path class='spine black' d='M200 157V232'/>
<path class='spine black' d='M200 232V309'/>
<path class='spine black' d='M200 309V347'/>
<path class='spine black' d='M200 347V448'/>
<path class='spine black' d='M200 448V525'/>
<path class='spine black' d='M200 525V563'/>
<path class='spine black' d='M200 563V624'/>
<path class='spine black' d='M200 624V662'/>
<path class='spine black' d='M200 662V712'/>
<path class='spine black' d='M200 712V789'/>
<path class='spine black' d='M200 789V864'/>
<path class='spine black' d='M200 864V965'/>
<path class='spine black' d='M200 965V1042'/>
<path class='spine black' d='M200 1042V1080'/>
<path class='spine black' d='M200 1080V1141'/>
<path class='spine black' d='M200 1141V1215'/>
<path class='spine black' d='M200 1215V1265'/>
<path class='spine black' d='M200 1265V1342'/>
<path class='spine black' d='M200 1342V1391'/>
<path class='spine blue' d='M200 1391c0 30 48 14 48 44'/>
<path class='spine blue' d='M248 1435V1460'/>
<path class='spine blue' d='M248 1460V1545'/>
<path class='spine blue' d='M248 1545V1659'/>
<path class='spine purple' d='M248 1659c0 30 48 14 48 44'/>
<path class='spine purple' d='M296 1703V1728'/>
<path class='spine purple' d='M296 1728V1803'/>
<path class='spine purple' d='M296 1803V1880'/>
<path class='spine purple' d='M296 1880V1918'/>
<path class='spine purple' d='M296 1918V1986'/>
<path class='branch green' d='M200 157c28 0 24 13 44 13H264'/>
<circle class='ring green' cx='200' cy='157' r='12'/>
<text class='number' x='200' y='161'>1</text>
<rect class='card' x='268' y='156' width='278' height='49' rx='7'/>
<rect class='card' x='264' y='152' width='278' height='49' rx='7'/>
<text class='name' x='276' y='175'>film door</text>
<text class='detail' x='276' y='191'>Lift out whole: pressure plate, door latch.</text>
<path class='branch brass' d='M200 232c28 0 24 13 44 13H264'/>
<circle class='ring brass' cx='200' cy='232' r='12'/>
<text class='number' x='200' y='236'>2</text>
<circle class='solid brass' cx='264' cy='245' r='4'/>
<text class='plain' x='276' y='248'>2 × baffle screws</text>
<text class='detail' x='276' y='264'>Holding: light baffle.</text>
<text class='remark' x='276' y='280'>M1.4 × 2, black.</text>
<circle class='solid black' cx='200' cy='309' r='13'/>
<text class='number reversed' x='200' y='313'>3</text>
<text class='name' x='224' y='314'>light baffle</text>
<path class='branch brass' d='M200 347c28 0 24 13 44 13H264'/>
<circle class='ring brass' cx='200' cy='347' r='12'/>
<text class='number' x='200' y='351'>4</text>
<circle class='solid brass' cx='264' cy='360' r='4'/>
<text class='plain' x='276' y='363'>2 × eyepiece screws</text>
<text class='detail' x='276' y='379'>Holding: top cover.</text>
<text class='remark' x='276' y='395'>M1.7 × 3, chrome.</text>
<path class='branch brass' d='M200 448c28 0 24 13 44 13H264'/>
<circle class='ring brass' cx='200' cy='448' r='12'/>
<text class='number' x='200' y='452'>5</text>
<circle class='solid brass' cx='264' cy='461' r='4'/>
<text class='plain' x='276' y='464'>wind lever screw</text>
<text class='detail' x='276' y='480'>Holding: wind lever.</text>
<text class='remark' x='276' y='496'>Left-hand thread.</text>
<circle class='solid black' cx='200' cy='525' r='13'/>
<text class='number reversed' x='200' y='529'>6</text>
<text class='name' x='224' y='530'>wind lever</text>
<path class='branch brass' d='M200 563c28 0 24 13 44 13H264'/>
<circle class='ring brass' cx='200' cy='563' r='12'/>
<text class='number' x='200' y='567'>7</text>
<circle class='solid brass' cx='264' cy='576' r='4'/>
<text class='plain' x='276' y='579'>wave washer</text>
<text class='remark' x='276' y='595'>Domed side up.</text>
<circle class='solid black' cx='200' cy='624' r='13'/>
<text class='number reversed' x='200' y='628'>8</text>
<text class='name' x='224' y='629'>rewind knob</text>
<circle class='solid black' cx='200' cy='662' r='13'/>
<text class='number reversed' x='200' y='666'>9</text>
<text class='name' x='224' y='667'>top cover</text>
<text class='remark' x='224' y='683'>The flash wire is short, so lift it gently.</text>
<path class='branch brass' d='M200 712c28 0 24 13 44 13H264'/>
<circle class='ring brass' cx='200' cy='712' r='12'/>
<text class='number' x='200' y='716'>10</text>
<circle class='solid brass' cx='264' cy='725' r='4'/>
<text class='plain' x='276' y='728'>3 × rangefinder screws</text>
<text class='detail' x='276' y='744'>Holding: rangefinder.</text>
<text class='remark' x='276' y='760'>M2 × 4, black.</text>
<path class='branch green' d='M200 789c28 0 24 13 44 13H264'/>
<circle class='ring green' cx='200' cy='789' r='12'/>
<text class='number' x='200' y='793'>11</text>
<rect class='card' x='268' y='788' width='329' height='49' rx='7'/>
<rect class='card' x='264' y='784' width='329' height='49' rx='7'/>
<text class='name' x='276' y='807'>rangefinder</text>
<text class='detail' x='276' y='823'>Lift out whole: beam splitter, mirror, frame mask.</text>
<path class='branch brass' d='M200 864c28 0 24 13 44 13H264'/>
<circle class='ring brass' cx='200' cy='864' r='12'/>
<text class='number' x='200' y='868'>12</text>
<circle class='solid brass' cx='264' cy='877' r='4'/>
<text class='plain' x='276' y='880'>coupling arm screw</text>
<text class='detail' x='276' y='896'>Holding: lens board.</text>
<text class='remark' x='276' y='912'>Shouldered.</text>
<path class='branch brass' d='M200 965c28 0 24 13 44 13H264'/>
<circle class='ring brass' cx='200' cy='965' r='12'/>
<text class='number' x='200' y='969'>13</text>
<circle class='solid brass' cx='264' cy='978' r='4'/>
<text class='plain' x='276' y='981'>2 × base screws</text>
<text class='detail' x='276' y='997'>Holding: base plate.</text>
<text class='remark' x='276' y='1013'>M1.7 × 4, chrome.</text>
<circle class='solid black' cx='200' cy='1042' r='13'/>
<text class='number reversed' x='200' y='1046'>14</text>
<text class='name' x='224' y='1047'>base plate</text>
<path class='branch brass' d='M200 1080c28 0 24 13 44 13H264'/>
<circle class='ring brass' cx='200' cy='1080' r='12'/>
<text class='number' x='200' y='1084'>15</text>
<circle class='solid brass' cx='264' cy='1093' r='4'/>
<text class='plain' x='276' y='1096'>cocking rack clip</text>
<text class='detail' x='276' y='1112'>Holding: cocking rack.</text>
<circle class='solid black' cx='200' cy='1141' r='13'/>
<text class='number reversed' x='200' y='1145'>16</text>
<text class='name' x='224' y='1146'>cocking rack</text>
<text class='remark' x='224' y='1162'>Mark the meshing tooth first.</text>
<circle class='solid black' cx='200' cy='1215' r='13'/>
<text class='number reversed' x='200' y='1219'>17</text>
<text class='name' x='224' y='1220'>leatherette</text>
<text class='remark' x='224' y='1236'>Soften the glue with alcohol.</text>
<path class='branch brass' d='M200 1265c28 0 24 13 44 13H264'/>
<circle class='ring brass' cx='200' cy='1265' r='12'/>
<text class='number' x='200' y='1269'>18</text>
<circle class='solid brass' cx='264' cy='1278' r='4'/>
<text class='plain' x='276' y='1281'>4 × board screws</text>
<text class='detail' x='276' y='1297'>Holding: lens board.</text>
<text class='remark' x='276' y='1313'>M2 × 5, brass.</text>
<circle class='solid black' cx='200' cy='1342' r='13'/>
<text class='number reversed' x='200' y='1346'>19</text>
<text class='name' x='224' y='1347'>lens board</text>
<text class='detail' x='224' y='1363'>Lift out, to open on the bench.</text>
<g class='fork blue'><text class='plain' x='272' y='1422'>Inside the lens board, opened on the bench</text>
</g>
<path class='branch brass' d='M248 1460c28 0 24 13 44 13H312'/>
<circle class='ring brass' cx='248' cy='1460' r='12'/>
<text class='number' x='248' y='1464'>20</text>
<circle class='solid brass' cx='312' cy='1473' r='4'/>
<text class='plain' x='324' y='1476'>shutter retaining ring</text>
<text class='detail' x='324' y='1492'>Holding: shutter.</text>
<circle class='solid blue' cx='248' cy='1545' r='13'/>
<text class='number reversed' x='248' y='1549'>21</text>
<text class='name' x='272' y='1550'>shutter</text>
<text class='detail' x='272' y='1566'>Lift out, to open on the bench.</text>
<g class='fork purple'><text class='plain' x='320' y='1690'>Inside the shutter, opened on the bench</text>
</g>
<path class='branch green' d='M296 1728c28 0 24 13 44 13H360'/>
<circle class='ring green' cx='296' cy='1728' r='12'/>
<text class='number' x='296' y='1732'>22</text>
<rect class='card' x='364' y='1727' width='377' height='49' rx='7'/>
<rect class='card' x='360' y='1723' width='377' height='49' rx='7'/>
<text class='name' x='372' y='1746'>front lens group</text>
<text class='detail' x='372' y='1762'>Lift out whole: name ring, front element, second element.</text>
<path class='branch brass' d='M296 1803c28 0 24 13 44 13H360'/>
<circle class='ring brass' cx='296' cy='1803' r='12'/>
<text class='number' x='296' y='1807'>23</text>
<circle class='solid brass' cx='360' cy='1816' r='4'/>
<text class='plain' x='372' y='1819'>3 × speed ring screws</text>
<text class='detail' x='372' y='1835'>Holding: speed ring.</text>
<text class='remark' x='372' y='1851'>M1.2 × 2.</text>
<circle class='solid purple' cx='296' cy='1880' r='13'/>
<text class='number reversed' x='296' y='1884'>24</text>
<text class='name' x='320' y='1885'>speed ring</text>
<path class='branch brass' d='M296 1918c28 0 24 13 44 13H360'/>
<circle class='ring brass' cx='296' cy='1918' r='12'/>
<text class='number' x='296' y='1922'>25</text>
<circle class='solid brass' cx='360' cy='1931' r='4'/>
<text class='plain' x='372' y='1934'>detent ball</text>
<text class='remark' x='372' y='1950'>It rolls away.</text>
<circle class='ring red' cx='296' cy='1986' r='16'/>
<circle class='solid red' cx='296' cy='1986' r='9'/>
<text class='name' x='324' y='1991'>Reached: shutter blades</text>
<text class='remark' x='324' y='2007'>Clean with naphtha, and never oil.</text>
<rect class='tray' x='780' y='203' width='140' height='1752' rx='12'/>
<text class='number' x='850' y='220'>TRAY</text>
<path class='leader' d='M408 245H786'/>
<rect class='compartment' x='786' y='227' width='128' height='36' rx='8'/>
<text class='name middle' x='805' y='250'>1</text>
<g transform='translate(830 245)'><path class='metal' d='M-2.5 -6V8L0 11L2.5 8V-6M-5.5 -6V-8Q0 -14 5.5 -8V-6Z'/><path class='thread' d='M-3.5 -1l7 -2M-3.5 3l7 -2M-3.5 7l7 -2'/></g><g transform='translate(844 245)'><path class='metal' d='M-2.5 -6V8L0 11L2.5 8V-6M-5.5 -6V-8Q0 -14 5.5 -8V-6Z'/><path class='thread' d='M-3.5 -1l7 -2M-3.5 3l7 -2M-3.5 7l7 -2'/></g>
<path class='leader' d='M422 360H786'/>
<rect class='compartment' x='786' y='342' width='128' height='36' rx='8'/>
<text class='name middle' x='805' y='365'>2</text>
<g transform='translate(830 360)'><path class='metal' d='M-2.5 -6V8L0 11L2.5 8V-6M-5.5 -6V-8Q0 -14 5.5 -8V-6Z'/><path class='thread' d='M-3.5 -1l7 -2M-3.5 3l7 -2M-3.5 7l7 -2'/></g><g transform='translate(844 360)'><path class='metal' d='M-2.5 -6V8L0 11L2.5 8V-6M-5.5 -6V-8Q0 -14 5.5 -8V-6Z'/><path class='thread' d='M-3.5 -1l7 -2M-3.5 3l7 -2M-3.5 7l7 -2'/></g>
<path class='leader' d='M406 461H786'/>
<rect class='compartment' x='786' y='443' width='128' height='36' rx='8'/>
<text class='name middle' x='805' y='466'>3</text>
<g transform='translate(830 461)'><path class='metal' d='M-2.5 -6V8L0 11L2.5 8V-6M-5.5 -6V-8Q0 -14 5.5 -8V-6Z'/><path class='thread' d='M-3.5 -1l7 -2M-3.5 3l7 -2M-3.5 7l7 -2'/></g>
<path class='leader' d='M379 576H786'/>
<rect class='compartment' x='786' y='558' width='128' height='36' rx='8'/>
<text class='name middle' x='805' y='581'>4</text>
<g transform='translate(830 576)'><circle class='metal' r='6'/><circle class='hole' r='2.5'/></g>
<path class='leader' d='M438 725H786'/>
<rect class='compartment' x='786' y='707' width='128' height='36' rx='8'/>
<text class='name middle' x='805' y='730'>5</text>
<g transform='translate(830 725)'><path class='metal' d='M-2.5 -6V8L0 11L2.5 8V-6M-5.5 -6V-8Q0 -14 5.5 -8V-6Z'/><path class='thread' d='M-3.5 -1l7 -2M-3.5 3l7 -2M-3.5 7l7 -2'/></g><g transform='translate(844 725)'><path class='metal' d='M-2.5 -6V8L0 11L2.5 8V-6M-5.5 -6V-8Q0 -14 5.5 -8V-6Z'/><path class='thread' d='M-3.5 -1l7 -2M-3.5 3l7 -2M-3.5 7l7 -2'/></g><g transform='translate(858 725)'><path class='metal' d='M-2.5 -6V8L0 11L2.5 8V-6M-5.5 -6V-8Q0 -14 5.5 -8V-6Z'/><path class='thread' d='M-3.5 -1l7 -2M-3.5 3l7 -2M-3.5 7l7 -2'/></g>
<path class='leader' d='M415 877H786'/>
<rect class='compartment' x='786' y='859' width='128' height='36' rx='8'/>
<text class='name middle' x='805' y='882'>6</text>
<g transform='translate(830 877)'><path class='metal' d='M-2.5 -6V8L0 11L2.5 8V-6M-5.5 -6V-8Q0 -14 5.5 -8V-6Z'/><path class='thread' d='M-3.5 -1l7 -2M-3.5 3l7 -2M-3.5 7l7 -2'/></g>
<path class='leader' d='M406 978H786'/>
<rect class='compartment' x='786' y='960' width='128' height='36' rx='8'/>
<text class='name middle' x='805' y='983'>7</text>
<g transform='translate(830 978)'><path class='metal' d='M-2.5 -6V8L0 11L2.5 8V-6M-5.5 -6V-8Q0 -14 5.5 -8V-6Z'/><path class='thread' d='M-3.5 -1l7 -2M-3.5 3l7 -2M-3.5 7l7 -2'/></g><g transform='translate(844 978)'><path class='metal' d='M-2.5 -6V8L0 11L2.5 8V-6M-5.5 -6V-8Q0 -14 5.5 -8V-6Z'/><path class='thread' d='M-3.5 -1l7 -2M-3.5 3l7 -2M-3.5 7l7 -2'/></g>
<path class='leader' d='M420 1093H786'/>
<rect class='compartment' x='786' y='1075' width='128' height='36' rx='8'/>
<text class='name middle' x='805' y='1098'>8</text>
<g transform='translate(830 1093)'><circle class='metal' r='6'/><circle class='hole' r='2.5'/></g>
<path class='leader' d='M406 1278H786'/>
<rect class='compartment' x='786' y='1260' width='128' height='36' rx='8'/>
<text class='name middle' x='805' y='1283'>9</text>
<g transform='translate(830 1278)'><path class='metal' d='M-2.5 -6V8L0 11L2.5 8V-6M-5.5 -6V-8Q0 -14 5.5 -8V-6Z'/><path class='thread' d='M-3.5 -1l7 -2M-3.5 3l7 -2M-3.5 7l7 -2'/></g><g transform='translate(844 1278)'><path class='metal' d='M-2.5 -6V8L0 11L2.5 8V-6M-5.5 -6V-8Q0 -14 5.5 -8V-6Z'/><path class='thread' d='M-3.5 -1l7 -2M-3.5 3l7 -2M-3.5 7l7 -2'/></g><g transform='translate(858 1278)'><path class='metal' d='M-2.5 -6V8L0 11L2.5 8V-6M-5.5 -6V-8Q0 -14 5.5 -8V-6Z'/><path class='thread' d='M-3.5 -1l7 -2M-3.5 3l7 -2M-3.5 7l7 -2'/></g><g transform='translate(872 1278)'><path class='metal' d='M-2.5 -6V8L0 11L2.5 8V-6M-5.5 -6V-8Q0 -14 5.5 -8V-6Z'/><path class='thread' d='M-3.5 -1l7 -2M-3.5 3l7 -2M-3.5 7l7 -2'/></g>
<path class='leader' d='M470 1473H786'/>
<rect class='compartment' x='786' y='1455' width='128' height='36' rx='8'/>
<text class='name middle' x='805' y='1478'>10</text>
<g transform='translate(830 1473)'><circle class='metal' r='6'/><circle class='hole' r='2.5'/></g>
<path class='leader' d='M527 1816H786'/>
<rect class='compartment' x='786' y='1798' width='128' height='36' rx='8'/>
<text class='name middle' x='805' y='1821'>11</text>
<g transform='translate(830 1816)'><path class='metal' d='M-2.5 -6V8L0 11L2.5 8V-6M-5.5 -6V-8Q0 -14 5.5 -8V-6Z'/><path class='thread' d='M-3.5 -1l7 -2M-3.5 3l7 -2M-3.5 7l7 -2'/></g><g transform='translate(844 1816)'><path class='metal' d='M-2.5 -6V8L0 11L2.5 8V-6M-5.5 -6V-8Q0 -14 5.5 -8V-6Z'/><path class='thread' d='M-3.5 -1l7 -2M-3.5 3l7 -2M-3.5 7l7 -2'/></g><g transform='translate(858 1816)'><path class='metal' d='M-2.5 -6V8L0 11L2.5 8V-6M-5.5 -6V-8Q0 -14 5.5 -8V-6Z'/><path class='thread' d='M-3.5 -1l7 -2M-3.5 3l7 -2M-3.5 7l7 -2'/></g>
<path class='leader' d='M460 1931H786'/>
<rect class='compartment' x='786' y='1913' width='128' height='36' rx='8'/>
<text class='name middle' x='805' y='1936'>12</text>
<g transform='translate(830 1931)'><circle class='metal' r='6'/><circle class='hole' r='2.5'/></g>
<text class='heading' x='28' y='2075'>Putting it back</text>
<text class='detail' x='28' y='2101'>Set down the shutter so that its front faces up</text>
<rect class='tick' x='29' y='2111' width='12' height='12' rx='2'/>
<text class='plain' x='50' y='2122'>Step 25: detent ball, from tray 12</text>
<text class='remark' x='50' y='2138'>It rolls away.</text>
<rect class='tick' x='29' y='2148' width='12' height='12' rx='2'/>
<text class='plain' x='50' y='2159'>Step 24: speed ring</text>
<rect class='tick' x='29' y='2169' width='12' height='12' rx='2'/>
<text class='plain' x='50' y='2180'>Step 23: 3 × speed ring screws, from tray 11</text>
<text class='remark' x='50' y='2196'>M1.2 × 2.</text>
<rect class='tick' x='29' y='2206' width='12' height='12' rx='2'/>
<text class='plain' x='50' y='2217'>Step 22: front lens group</text>
<text class='detail' x='28' y='2241'>Set down the lens board so that its front faces up</text>
<rect class='tick' x='29' y='2251' width='12' height='12' rx='2'/>
<text class='plain' x='50' y='2262'>Step 21: shutter</text>
<text class='detail' x='28' y='2286'>Turn the lens board so that its back faces up</text>
<text class='remark' x='28' y='2302'>Loose, and may fall: shutter.</text>
<rect class='tick' x='29' y='2312' width='12' height='12' rx='2'/>
<text class='plain' x='50' y='2323'>Step 20: shutter retaining ring, from tray 10</text>
<text class='detail' x='28' y='2347'>Set down the body so that its front faces up</text>
<rect class='tick' x='29' y='2357' width='12' height='12' rx='2'/>
<text class='plain' x='50' y='2368'>Step 19: lens board</text>
<rect class='tick' x='29' y='2378' width='12' height='12' rx='2'/>
<text class='plain' x='50' y='2389'>Step 18: 4 × board screws, from tray 9</text>
<text class='remark' x='50' y='2405'>M2 × 5, brass.</text>
<rect class='tick' x='29' y='2415' width='12' height='12' rx='2'/>
<text class='plain' x='50' y='2426'>Step 17: leatherette</text>
<text class='remark' x='50' y='2442'>Soften the glue with alcohol.</text>
<text class='detail' x='28' y='2466'>Turn the body so that its bottom faces up</text>
<rect class='tick' x='29' y='2476' width='12' height='12' rx='2'/>
<text class='plain' x='50' y='2487'>Step 16: cocking rack</text>
<text class='remark' x='50' y='2503'>Mark the meshing tooth first.</text>
<rect class='tick' x='29' y='2513' width='12' height='12' rx='2'/>
<text class='plain' x='50' y='2524'>Step 15: cocking rack clip, from tray 8</text>
<rect class='tick' x='29' y='2534' width='12' height='12' rx='2'/>
<text class='plain' x='50' y='2545'>Step 14: base plate</text>
<rect class='tick' x='29' y='2555' width='12' height='12' rx='2'/>
<text class='plain' x='50' y='2566'>Step 13: 2 × base screws, from tray 7</text>
<text class='remark' x='50' y='2582'>M1.7 × 4, chrome.</text>
<text class='detail' x='488' y='2101'>Turn the body so that its top faces up</text>
<rect class='tick' x='489' y='2111' width='12' height='12' rx='2'/>
<text class='plain' x='510' y='2122'>Step 12: coupling arm screw, from tray 6</text>
<text class='remark' x='510' y='2138'>Shouldered.</text>
<rect class='tick' x='489' y='2148' width='12' height='12' rx='2'/>
<text class='plain' x='510' y='2159'>Step 11: rangefinder</text>
<rect class='tick' x='489' y='2169' width='12' height='12' rx='2'/>
<text class='plain' x='510' y='2180'>Step 10: 3 × rangefinder screws, from tray 5</text>
<text class='remark' x='510' y='2196'>M2 × 4, black.</text>
<rect class='tick' x='489' y='2206' width='12' height='12' rx='2'/>
<text class='plain' x='510' y='2217'>Step 9: top cover</text>
<text class='remark' x='510' y='2233'>The flash wire is short, so lift it gently.</text>
<rect class='tick' x='489' y='2243' width='12' height='12' rx='2'/>
<text class='plain' x='510' y='2254'>Step 8: rewind knob</text>
<rect class='tick' x='489' y='2264' width='12' height='12' rx='2'/>
<text class='plain' x='510' y='2275'>Step 7: wave washer, from tray 4</text>
<text class='remark' x='510' y='2291'>Domed side up.</text>
<rect class='tick' x='489' y='2301' width='12' height='12' rx='2'/>
<text class='plain' x='510' y='2312'>Step 6: wind lever</text>
<rect class='tick' x='489' y='2322' width='12' height='12' rx='2'/>
<text class='plain' x='510' y='2333'>Step 5: wind lever screw, from tray 3</text>
<text class='remark' x='510' y='2349'>Left-hand thread.</text>
<text class='detail' x='488' y='2373'>Turn the body so that its back faces up</text>
<text class='remark' x='488' y='2389'>Loose, and may fall: top cover.</text>
<rect class='tick' x='489' y='2399' width='12' height='12' rx='2'/>
<text class='plain' x='510' y='2410'>Step 4: 2 × eyepiece screws, from tray 2</text>
<text class='remark' x='510' y='2426'>M1.7 × 3, chrome.</text>
<rect class='tick' x='489' y='2436' width='12' height='12' rx='2'/>
<text class='plain' x='510' y='2447'>Step 3: light baffle</text>
<rect class='tick' x='489' y='2457' width='12' height='12' rx='2'/>
<text class='plain' x='510' y='2468'>Step 2: 2 × baffle screws, from tray 1</text>
<text class='remark' x='510' y='2484'>M1.4 × 2, black.</text>
<rect class='tick' x='489' y='2494' width='12' height='12' rx='2'/>
<text class='plain' x='510' y='2505'>Step 1: film door</text>
</svg>
