english,welsh
Abergele,Abergele
Bala,Y Bala
Bangor,Bangor
Barmouth,Abermaw
Bethesda,Bethesda
Betws-y-coed,Betws-y-coed
Birmingham,Birmingham
Caernarfon,Caernarfon
Cardiff,Caerdydd
Chwilog,Chwilog
Colwyn Bay,Bae Colwyn
Coventry,Coventry
Denbigh,Dinbych
Dolgellau,Dolgellau
Flint,Y Fflint
Glan Conwy,Glan Conwy
Holyhead,Caergybi
Llandudno,Llandudno
Llanrwst,Llanrwst
Machynlleth,Machynlleth
Menai Bridge,Porthaethwy
Mold,Yr Wyddgrug
Porthmadog,Porthmadog
Pwllheli,Pwllheli
Ruthin,Rhuthun
Tywyn,Tywyn
Beach Road,Ffordd y Traeth
Bridge Street,Stryd y Bont
Castle Square,Y Maes
Church Street,Stryd yr Eglwys
Church Street,Heol yr Eglwys
College Road,Ffordd y Coleg
Deiniol Road,Ffordd Deiniol
Garth Hill,Allt Garth
Glanrafon,Glanrafon
High Street,Y Stryd Fawr
Holyhead Road,Ffordd Caergybi
Love Lane,Lôn Cariadon
Menai Avenue,Rhodfa Menai
Mill Close,Clos y Felin
Park Terrace,Teras y Parc
Penrhyn Avenue,Penrhyn Avenue
Station Road,Ffordd yr Orsaf
Tesco,Tesco
the A5,yr A5
the A487,yr A487
the B4366,y B4366
