fact,subject,value,delay_ms
merchant.risk,*,10,30
merchant.risk,gift-card-hut,75,60
merchant.risk,coin-swap,95,80
merchant.risk,offshore-games,85,5000
merchant.age,*,2000,50
merchant.age,pop-up-gadgets,6,120
device.age,*,400,40
device.age,new-laptop,0,70
device.age,bot-farm,0,70
device.cards,*,1,20
device.cards,bot-farm,240,90
