children,turn,won,lost,unfinished,whole
random,0,0,0,1,1
random,1,0,0,7640399624,7640399624
random,2,138382535067876961,912120412725302209,57325203466626162206,58375706414419341376
random,3,3068937545562244480223460410,19164652260680090485557415894,423780135533221589061737166320,446013725339463924027518042624
random,4,45001352209775354990088393102068179360,268345593476186476366548516682569816416,3094376153696517606144776508732987577600,3407723099382479437501413418517625573376
random,5,546332039028372379288919371874826543430172938240,3130662891210091784136541481173878337658460432384,22359371356979546363048069729261916187106141440000,26036366287218010526473530582310621068194774810624
random,6,5938578254614167956839933651757320633391413373004867061760,32872576352492745832310186792584387168905681481426261743616,160117088584079849843346284662696862458344740967425152000000,198928243191186763632496405107038570260641835821856280805376
random,7,59999907664825453694657850282251158258984304931571384689906125578240,322222532548161289479813466089671466457394767710012963350853059600384,1137668834267937165797031091389246547256526391770396110806674022400000,1519891274480923908971502407761169171972905464411980458847433207578624
random,8,575437155595709852499081324141195605422000499560257034391502531624545396981760,3009150951990318017830449161951690281961938393269306823196685690166315395055616,8027988614478903958948946736880645735958239355651277021285087930757971968000000,11612576722064931829278477222973531623342178248480840878873276152548832760037376
random,9,5307806331588666195526906637152443187780042169255307722406038883210060651803325486858240,27111495693399618267665328670779246300959111545041774336850648141789242191966694889488384,56305424795947773188812674257767845688196534598736913162890521634582965617658429440000000,88724726820936057652004909565699535176935688313033995222147208659582268461428449816346624
random,10,47501358575336855483142794294014970183514809369276650527444533206985355199341497311143615277301760,237628574504106150910712925052283724743593993464793523059409035319666416720308087509583407785967616,392762436362739563818564914545626036935725403625015957807657760988670136030115401658990592000000000,677892369442182570212420633891924731862834206459086131394511329515321907949764986479717615063269376
random,11,415001312090297407706447340793459304514647837564407356983172625792693702218378239161054595913413694838538240,2037994846529439379330880528405665468016799997485310249149176694679768356062114455252180145577421421762576384,2726372445978784012153004342118578605429651455554622443557889637220143549457854319174764808264744960000000000,5179368604598520799190332211317703377961099290604340049690238957692605607738347013587999549755580076601114624
random,12,3555564655579741183488993729848278911357964629621790465921159434308593577872723078054034442489624319479277189605621760,17175189207740326399255290227042953823841779919969239099393364442803294561194113510347642290621415113230305221584879616,18841692075811875402345709774895636698317768356969036883106919171712847653877521424597597917753663876455464960000000000,39572445939131942985089993731786869433517512906560066448421443048824735792944358012999274650864703309165047371190501376
